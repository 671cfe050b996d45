part of profile

spec fn are_scores_of(sample: Sample, scores: [Int]) -> Bool {
  every count in sample {
    value = count - lowest_of(sample)
    0 <= value < scores.size and scores[value] == score(sample, count)
  }
}

spec fn are_ratings_of(sample: Sample, ratings: Ratings) -> Bool {
  are_scores_of(sample, ratings.scores) and every count in sample {
    value = count - lowest_of(sample)
    0 <= value < ratings.distances.size and ratings.distances[value] == distance(sample, count)
  }
}

spec fn as_odd_below(sample: [u32], least: Int, end: Int) -> Int {
  sample.count(count => count < end and score(sample, count) >= least)
}
