// When a sweep gives up on a flood of matches.
//
// A weak hash can match far more names than any budget would pay for, and a sweep keeps its matches
// until they're charged for. So each way of sweeping fails with Flooded when it has many more than
// chance would give it. Its patterns then go to the join, which pays as it goes and finds the same
// names. So these limits only affect time and memory, and are rough.

pub data Flooded {}

// Any job may have this many matches, which covers the real names in a small one.
const min_level = 256

// It may also have a match for each so much of its cost, since those add little to its time.
const cost_per_match = 256

// Chance gives a match for each 2^32 pairs of a name and a target. This allows four times as many.
const pairs_per_match = 1 << 30

// The most matches that a whole job may have. Its cost is in the units of strategy.stet.
pub fn job_level(pair_count: F64, cost: Int) -> Int {
  min_level + cost / cost_per_match + (pair_count / F64(pairs_per_match)).to_int_clamped(0, 1 << 40)
}

// A job's tasks run apart, so each needs its own level. The matches don't fall evenly among them,
// so each gets this many times an even share, though never more than the whole job's level.
const shares_per_task = 4

pub fn task_level(job_level: Int, task_count: Int) -> Int {
  job_level * min(task_count, shares_per_task) / task_count
}

// The same for a task that takes whole classes (see quarters.stet). Similar names tend to meet in
// one class, so even the smallest share has room for a small job's matches.
pub fn class_task_level(job_level: Int, task_count: Int) -> Int {
  task_level(job_level, task_count) + min_level
}

// A weak hash may put nearly all the states in one class. That shows before any match does, as many
// more blocks than an average class takes.
pub fn max_blocks_in_class(average_count: Int) -> Int { 8 * average_count }

// A filter should turn away nearly every probe. If those that pass far outnumber the stored states,
// they're mostly matches.
pub fn max_survivors(stored_count: Int) -> Int { 2 * stored_count }
