// Spells out a survey, which the program never holds all at once.
import ./patches { not_sampled, patch_side }
import ./plain
import ./surveys { Survey }
import ./walks { Choices }

// Each sampled point's index and choices, in order.
pub fn of(survey: Survey) -> List<(Int, Choices)> {
  var samples = List<(Int, Choices)>()
  for band in 0..survey.band_count() {
    survey.each_patch(band, (area, patch) => {
      for at, length in patch.best {
        if length == not_sampled { continue }

        var choices = Choices()
        for rank in 0..2 {
          if patch.ranked(at, rank) is some(walk) { expect choices.offer(walk) }
        }

        samples.push(
          (survey.grid.index(area.left + at % patch_side, area.bottom + at / patch_side), choices)
        )
      }
    })
  }

  samples.sort_by_int(((index, _)) => index)
  is_sampled = plain.members(survey.sampled, survey.grid)
  expect samples.size == is_sampled.count(is_in => is_in)
  expect samples.all(((index, _)) => is_sampled[index])
  samples
}
