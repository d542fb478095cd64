// What each fix would do for the real score, and why, if that's nothing. report.stet words it.
import ./brief {
  adds_nothing, depends_on, score_after, times_borrowed, was_restored, would_be_back,
}
import ./drill { Drill, Item }
import ./fixes { Fix }
import ./forecast_proofs { no_fixes_leave_the_real_score }
import ./office { System }
import ./score

// Why a fix adds nothing to the forecast.
pub type Holdup =
  | other_fixes(numbers: List<Int>)  // Its system has these fixes further down.
  | awaited(systems: List<System>)   // These are down, and its system is one or relies on them.

pub data Advice {
  key fix: Fix,
  number: Int,
  borrowings: Int,
  struck_out: List<System>,
  // The real score if this fix and all those above it had been made.
  forecast: Int,
  holdup: Holdup?,
}

pub fn advise(drill: Drill) -> List<Advice> {
  claim result.map(advice => advice.fix) == fixes.ranked(drill)
  claim every advice in result { advice.borrowings == times_borrowed(drill, advice.fix) }
  claim every advice in result {
    advice.struck_out
      == drill.office.systems.filter(system => depends_on(drill.office, system, advice.fix.system))
  }

  claim every place, advice in result {
    advice.forecast == score_after(drill, fixes.ranked(drill)[..place + 1])
  }

  claim every place, advice in result { advice.number == place + 1 }

  // A fix gives a reason exactly when it adds nothing.
  claim every place, advice in result {
    if adds_nothing(drill, fixes.ranked(drill), place) {
      advice.holdup == holdup_at(drill, fixes.ranked(drill), place)
    } else {
      advice.holdup is none
    }
  }

  ranked = fixes.ranked(drill)
  proof no_fixes_leave_the_real_score(drill, ranked[..0])
  var advice = List<Advice>()
  for place, fix in ranked {
    forecast = real_score_after(drill, ranked, place + 1)
    above = advice.last()?.forecast else score.real(drill)
    advice.push(Advice {
      fix,
      number: place + 1,
      borrowings: drill.times(:borrowed(fix.system, fix.item)),
      struck_out: drill.office.fallout(fix.system),
      forecast,
      holdup: if forecast > above { none } else { holdup_at(drill, ranked, place) },
    })
  }

  advice
}

// What the real score would have been if the first `made` of the drill's fixes had been made.
fn real_score_after(drill: Drill, ranked: [Fix], made: Int) -> Int {
  proved require ranked == fixes.ranked(drill) and 0 <= made <= ranked.size
  claim result == score_after(drill, ranked[..made])

  drill.office.systems.count(system => is_back_after(drill, ranked, made, system))
}

fn is_back_after(drill: Drill, ranked: [Fix], made: Int, system: System) -> Bool {
  proved require ranked == fixes.ranked(drill) and 0 <= made <= ranked.size
  claim result == would_be_back(drill, ranked[..made], system)

  // Each borrowing has just one fix, so that's either among those that are made or further down.
  prove every fix: Fix {
    ranked[made..].has(fix) == (times_borrowed(drill, fix) > 0 and not ranked[..made].has(fix))
  }

  drill.office.foundations(system).all(base => {
    drill.is_restored(base) and has_all_its_fixes(ranked, made, base)
  })
}

// Whether the first `made` fixes include every one that's for this system.
fn has_all_its_fixes(ranked: [Fix], made: Int, system: System) -> Bool {
  require 0 <= made <= ranked.size
  claim result == every item: Item { not ranked[made..].has(Fix { system, item }) }

  not ranked[made..].any(fix => fix.system == system)
}

fn holdup_at(drill: Drill, ranked: [Fix], place: Int) -> Holdup {
  require 0 <= place < ranked.size

  spec own = ranked[place].system
  spec further_down =
    range_list(place + 2, ranked.size + 1).filter(number => ranked[number - 1].system == own)
  claim (result is :other_fixes(_))
    == any later in place + 1..ranked.size { ranked[later].system == own }
  claim match result {
    :other_fixes(named) => named == further_down and not named.is_empty()
    :awaited(named) => named == drill.office.systems.filter(
      base => depends_on(drill.office, own, base) and not was_restored(drill, base)
    )
  }

  system = ranked[place].system
  var numbers = List<Int>()
  for later in place + 1..ranked.size {
    if ranked[later].system == system { numbers.push(later + 1) }
  }

  if numbers.is_empty() { :awaited(score.awaited(drill, system)) } else { :other_fixes(numbers) }
}
