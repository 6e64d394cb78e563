# The glue uses only the standard library.
# files: src/reading
