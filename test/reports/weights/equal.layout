# Equal weights share as no weights do, and add two columns to the report.
# options: --cycles 14
radio a b c d weight=5 start=eager
chain a b c d
miss b c at=8
