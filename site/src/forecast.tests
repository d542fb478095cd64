import ./drill { Tap }
import ./drills_and_offices { Pick, Place, drill_of, restore_all_but, taps_of }

test "a forecast is the score of the same drill without those borrowings" (
  skipped: Place?,
  extra: List<Pick>,
) {
  taps = restore_all_but(if skipped is some(place) { [place] } else { [] }) + taps_of(extra)
  ranked = fixes.ranked(drill_of(taps))
  for made in 0..=ranked.size {
    avoided = ranked[..made].map(fix => Tap.borrowed(fix.system, fix.item))
    rerun = drill_of(taps.filter(tap => not avoided.has(tap)))
    expect real_score_after(drill_of(taps), ranked, made) == score.real(rerun)
  }
}
