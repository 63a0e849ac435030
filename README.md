# A Recall Follows the Cartons

An HTTP service that takes a wholesaler's recall to every pharmacy that might hold the batch.
SPEC.md says what it's for, and NOTES.md has its rules.
