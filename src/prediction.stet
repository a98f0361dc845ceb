import ./counts { majority }

// A label, and its support: of the `examples` like this one that were counted, `votes` had it.
pub data Prediction { label: Text, votes: Size, examples: Size }

// The share of those examples that had the label, from 0 to 1.
pub fn Prediction.confidence(self) -> F64 { F64(@votes) / F64(@examples) }

pub fn prediction_from(votes: [Size], labels: [Text]) -> Prediction? {
  label = try majority(votes)
  Prediction { label: labels[label], votes: votes[label], examples: votes.sum() }
}
