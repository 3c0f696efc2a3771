// The judge ranks fractions by a side, and truth.stet ranks scores by a direction. These lemmas
// show that the two agree.
part of judge

spec fn is_score(value: Fraction, score: truth.Score?) -> Bool {
  score is some(s) and s.bottom > 0 and exact.is_ratio(value, s.top, s.bottom)
}

spec fn are_scores(values: [Fraction], scores: [truth.Score?]) -> Bool {
  values.size == scores.size and every at in 0..values.size { is_score(values[at], scores[at]) }
}

proof fn places_agree(
  value: Fraction,
  rivals: [Fraction],
  own: truth.Score?,
  scores: [truth.Score?],
  place: Place,
  better: Better,
  side: Side,
) {
  require is_score(value, own), are_scores(rivals, scores)
  require decide.side_of(place.direction, better) == side

  claim truth.has_place(own, scores, place, better)
    == decide.stands_at(value, side, rivals, place.number)
  claim every at in 0..rivals.size {
    truth.beats(own, scores[at], place.direction, better)
      == decide.lies_beyond(value, side, rivals[at])
  }

  prove every at in 0..rivals.size {
    truth.beats(scores[at], own, :down, better) == exact.is_less(rivals[at], value)
      and truth.beats(scores[at], own, :up, better) == exact.is_less(value, rivals[at])
  }
}
