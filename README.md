# standin
Replaces a private record's contents with invented values that pass and fail the same rules.
