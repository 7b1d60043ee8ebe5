// The best score for each eclipse. Eclipse 42's is under "best/42".
import json { Json }
import ../rules/world { Seed }
import ./defaults
import ./slots { slots }

pub data Best { seed: Seed, score: Int }
pub Best is Json { is_saved = true }

live bests = slots<Best>("best")

pub fn best_of(seed: Seed) -> Int? {
  [@bests.all.get(seed)?.score, defaults.best_score(seed)].filter_map(score => score).max()
}

pub fn record(seed: Seed, score: Int) {
  @bests.read_again(seed)
  @bests.set(seed, Best { seed, score: max(score, best_of(seed) else score) })
}
