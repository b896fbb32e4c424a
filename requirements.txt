# The glue only uses Python's standard library.
