// Lemmas about the volume, and the terms that only its private functions use.
part of volume

// How many of the runs of a spot's device have it.
spec fn run_count(runs: [List<Run>], spot: Spot) -> Int {
  if spot.device < runs.size { runs[spot.device].count(run => run.has(spot.address)) } else { 0 }
}
