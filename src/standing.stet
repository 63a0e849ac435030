// Where one pharmacy stands in a recall. The officer and the pharmacy are shown the same.
import json { Json }
import ./tracing { Status, Trace }

pub data Standing { status: Status, at_least: Int, at_most: Int }
pub Standing is Json { writes_null = true }

pub fn Standing.new(edit traced: Trace, pharmacy: Str) -> Standing {
  claim (result.status is :cleared) == (result.at_most == 0)
  claim (result.status is :definite) == (result.at_least > 0)

  share = traced.share_of(pharmacy)
  Standing { status: share.status(), at_least: share.at_least, at_most: share.at_most }
}
