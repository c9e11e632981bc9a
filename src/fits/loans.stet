// Splits use into what's kept and what's only borrowed, which is given back later in the samples.
import ./series { Sample }

// Returns how much of each sample's use has been held ever since.
pub fn kept_use(samples: [Sample]) -> List<Sample> {
  var kept = copy samples
  for i in reverse 1..kept.size { kept[i - 1].used = min(kept[i - 1].used, kept[i].used) }
  kept
}

// Returns how much of each sample's use isn't kept.
pub fn loans(samples: [Sample], kept: [Sample]) -> List<Int> {
  List.filled_by(samples.size, i => samples[i].used - kept[i].used)
}

// Returns how high these loans get in every third of the samples, so that two spikes don't count.
pub fn usual_loan(amounts: [Int]) -> Int {
  tallest = List.filled_by(3, i => {
    amounts[amounts.size * i / 3..amounts.size * (i + 1) / 3].max() else panic("no third is empty")
  })

  tallest.sorted()[0]
}
