const absent = Obstacle { culprit: "./a", problem: :missing }
const looping = Obstacle { culprit: "./b", problem: :link_loop }

expect judge(:refused(40), [absent, looping]) == :blocked(40, looping)
expect judge(:refused(12), [absent, looping]) == :unexplained(12)
expect judge(:refused(2), []) == :unexplained(2)
expect judge(:started(:exited(127)), []) == :ran(:exited(127))
expect judge(:started(:exited(127)), [absent]) == :stopped_in_env(127, absent)
expect judge(:started(:exited(1)), [absent]) == :ran(:exited(1))
expect judge(:uncertain(:busy), [absent]) == :uncertain(:busy)
expect judge(:refused(2), [absent]).exit_code() == 127
expect judge(:refused(40), [looping]).exit_code() == 126
