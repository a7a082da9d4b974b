part of jobs

// A table can stand for any comparison, even one that's no order at all.
internal fn is_lower_in(a: Int, b: Int, lower: Set<(Int, Int)>) -> Bool { lower.has((a, b)) }

// A call of a stored function is proved for each one that the program stores. This has every
// program's proofs cover every comparison of Ints, even in one that stores none, such as the demo.
internal fn job_by_table(lower: Set<(Int, Int)>) -> Job<Int, Int> {
  claim never panics

  Job.medians(is_lower_in(_, _, lower))
}
