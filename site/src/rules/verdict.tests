import ./trip { Complaint, Stop }

// The courier gets to the only light on 1, so it has to start on 3.
fn judge_starts(starts: List<Beat>, complaint: Complaint = :nothing) -> Verdict {
  stop = Stop { junction: 0, street: :east_west, complaint }
  judge(Trip { departure: 0, arrival: 4, stops: [stop] }, [starts])
}

expect judge_starts([3]) == :explained
expect judge_starts([2, 3]) == :open
expect judge_starts([1, 2]) == :clash(:too_early(3))
expect judge_starts([4]) == :clash(:too_late(5))
expect judge_starts([2, 4]) == :clash(:mismatch)
expect judge_starts([0], complaint: :stopped) == :clash(:complaint(0))
