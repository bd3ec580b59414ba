// How far each country trusts each other one. Trust in a country changes only as its jury speaks,
// or as it apologizes.
import ./countries { Country, country_count }
import ./deals { Outcome }

pub type Level = Int where 0 <= it <= 100

pub const neutral: Level = 50

const kept_gain = 12
const quiet_year_gain = 10  // This only mends a bad name, as far as neutral.
const payback_loss = 10
const scandal_loss = 5  // Everyone takes this off for each betrayal.
const victim_loss = 25  // The victim takes this off as well.
const apology_gain = 20

// What became of one jury's promise to each country, or none where it made no promise.
pub type Conduct = [Outcome?; country_count]

// Returns the holder's trust in a jury after hearing its points.
pub fn revised(level: Level, holder: Country, conduct: Conduct) -> Level {
  // After a betrayal, nobody's trust rises, whatever other promises the jury kept.
  claim if conduct.has(:betrayal) { result < level or result == 0 }

  own = conduct[Int(holder)]
  betrayals = conduct.count(outcome => outcome == :betrayal)
  scandal = scandal_loss * betrayals
  change = match own {
    some(:betrayal) => -scandal - victim_loss
    some(:payback) => -scandal - payback_loss
    _ if betrayals > 0 => -scandal
    some(:kept) => kept_gain
    some(:pending) | none => (neutral - level).clamp(0, quiet_year_gain)
  }

  (level + change).clamp(0, 100)
}

// All else equal, breaking more promises never leaves anyone trusting you more. It also covers a
// lower level and the same conduct, so a later year can't turn the loss into a gain unless its
// deals, or what becomes of them, differ too.
pub proof fn betrayal_never_pays(
  holder: Country,
  level: Level,
  conduct: Conduct,
  lower_level: Level,
  worse_conduct: Conduct,
) {
  require lower_level <= level
  require every at, worse in worse_conduct {
    worse == conduct[at] or worse == :betrayal or (worse == :payback and conduct[at] == :kept)
  }

  claim revised(lower_level, holder, worse_conduct) <= revised(level, holder, conduct)
}

// What a country has against a jury, for that jury's latest ballot. A grudge that's held has the
// level of trust that an apology would bring.
pub type Grudge = unwronged | held(Level) | forgiven

// Returns the holder's grudge after hearing a jury's points. `level` is its trust before them.
pub fn grudge_for(level: Level, holder: Country, conduct: Conduct) -> Grudge {
  claim (result is :held(_)) == (conduct[Int(holder)] == :betrayal) and result != :forgiven

  // An apology never lowers trust. It gains 20, unless the betrayal had left no trust at all.
  claim if result is :held(mended) {
    left = revised(level, holder, conduct)
    mended == left + 20 or (left == 0 and mended < 20)
  }

  // Then it stops at what keeping that promise would have left, beside any other betrayals.
  claim if result is :held(mended) and revised(level, holder, conduct) == 0 {
    others = conduct.count(outcome => outcome == :betrayal) - 1
    mended == min(20, if others == 0 { level + 12 } else { max(level - 5 * others, 0) })
  }

  if conduct[Int(holder)] != :betrayal { return :unwronged }

  // Trust stops at 0, so a betrayal can cost less than an apology gains. The two together mustn't
  // beat keeping the promise.
  var faithful = conduct
  faithful[Int(holder)] = :kept
  :held(min(revised(level, holder, conduct) + apology_gain, revised(level, holder, faithful)))
}

// Returns the holder's trust after an apology, if there's one to make. `level` is its trust before.
pub spec fn Grudge.level_after_apology(self, level: Level) -> Level {
  if self is :held(mended) { mended } else { level }
}

// A betrayal doesn't pay even once it's apologized for, whether the better conduct kept that
// promise or needed an apology too.
pub proof fn forgiven_betrayal_never_pays(
  holder: Country,
  level: Level,
  conduct: Conduct,
  lower_level: Level,
  worse_conduct: Conduct,
) {
  require lower_level <= level
  require every at, worse in worse_conduct {
    worse == conduct[at] or (conduct[at] == :kept and (worse == :betrayal or worse == :payback))
  }

  claim grudge_for(lower_level, holder, worse_conduct)
      .level_after_apology(revised(lower_level, holder, worse_conduct))
    <= grudge_for(level, holder, conduct).level_after_apology(revised(level, holder, conduct))
}

// Both tables are indexed by the subject, and then by the holder.
pub type Trust {
  levels: [[Level; country_count]; country_count],
  grudges: [[Grudge; country_count]; country_count],
}
  // The level that a grudge holds never goes stale.
  claim every holder: Country, subject: Country {
    if @grudges[Int(subject)][Int(holder)] is :held(mended) {
      level = @levels[Int(subject)][Int(holder)]
      mended == level + 20 or (level == 0 and mended < 20)
    }
  }

pub fn Trust.new() -> Trust {
  Trust {
    levels: [[neutral; country_count]; country_count],
    grudges: [[:unwronged; country_count]; country_count],
  }
}

// Returns how far `holder` trusts `subject`.
pub fn Trust.level(self, holder: Country, subject: Country) -> Level {
  @levels[Int(subject)][Int(holder)]
}

// Returns what `holder` has against `subject`.
pub fn Trust.grudge(self, holder: Country, subject: Country) -> Grudge {
  @grudges[Int(subject)][Int(holder)]
}

// Says whether an apology from `subject` would raise `holder`'s trust in it.
pub fn Trust.can_mend(self, holder: Country, subject: Country) -> Bool {
  @grudge(holder, subject) is :held(mended) and mended > @level(holder, subject)
}

// Says that `holder` thinks the same of `subject` in both.
pub spec fn Trust.agrees_with(self, other: Trust, holder: Country, subject: Country) -> Bool {
  @level(holder, subject) == other.level(holder, subject)
    and @grudge(holder, subject) == other.grudge(holder, subject)
}

// Says that the victim has forgiven the cheat, at the level that its grudge held, and that nothing
// else has changed.
pub spec fn Trust.has_only_forgiven_since(
  self,
  earlier: Trust,
  victim: Country,
  cheat: Country,
) -> Bool {
  earlier.grudge(victim, cheat) == :held(@level(victim, cheat))
    and @grudge(victim, cheat) == :forgiven
    and every holder: Country, subject: Country {
      (holder == victim and subject == cheat) or @agrees_with(earlier, holder, subject)
    }
}

pub fn Trust.hear(edit self, jury: Country, conduct: Conduct) {
  // The jury has spoken. A promise that's still pending would pass for a quiet year.
  proved require every outcome in conduct { outcome != :pending }
  claim every holder: Country {
    @level(holder, jury) == revised((old self).level(holder, jury), holder, conduct)
      and @grudge(holder, jury) == grudge_for((old self).level(holder, jury), holder, conduct)
  }

  claim every holder: Country, subject: Country {
    subject == jury or @agrees_with(old self, holder, subject)
  }

  for holder in Country.all {
    level = @level(holder, jury)
    @levels[Int(jury)][Int(holder)] = revised(level, holder, conduct)
    @grudges[Int(jury)][Int(holder)] = grudge_for(level, holder, conduct)
  }
}

// Has `holder` take an apology from `subject`.
pub fn Trust.forgive(edit self, holder: Country, subject: Country) {
  proved require @can_mend(holder, subject)
  claim @has_only_forgiven_since(old self, holder, subject)
  claim @level(holder, subject) > (old self).level(holder, subject)

  :held(mended) = @grudge(holder, subject) else panic("there's a grudge")
  @levels[Int(subject)][Int(holder)] = mended
  @grudges[Int(subject)][Int(holder)] = :forgiven
}
