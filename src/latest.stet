// Each input's latest notice, and which inputs have yet to catch up with the others. That's worked
// out from what each notice changes, since a cell can't go through all its inputs and all their
// sources at every message.
import ./label { CellId, Label, Version }
import ./lags { Lag, Lags }
import ./notice { Notice, reached }
import ./readers { Readers }

pub type Latest {
  pub readonly notices: List<Notice?>,  // For each input.
  pub readonly silent: Set<Size>,       // The inputs that have sent nothing.
  pub readonly lags: Lags = Lags(),
  pub readonly readers: Readers = Readers(),
  pub readonly mark: NeedsMark,
  // A cache of some shared sources, at their newest versions. A first notice that has those tells
  // nothing new about them, so where many inputs' long labels are alike, few are gone through.
  common: Label? = none,
}
  claim every input: Size {
    @silent.has(input) == (input < @notices.size and @notices[input] is none)
  }
  claim every source: CellId { @lags.is_right_about(source, @notices, none) }
  claim @readers.are_right(@notices)
  claim is_common(@common, @lags, @readers)

// A first notice that has no more news than this isn't worth finding the common sources again for.
const little_news = 32

// Shows whether a wait has changed, without listing it. Inputs only ever leave `silent`, and until
// one does, none joins a lag after it has begun. So if as many are in lags as before, either
// they're the same ones, or some are in later lags and the sum of their numbers is higher.
pub data NeedsMark { silent: Size = 0, lagging: Int = 0, sum: i128 = 0 }

pub fn Latest.new(input_count: Size) -> Latest {
  claim result.notices.size == input_count and every notice in result.notices { notice is none }

  Latest {
    notices: List.filled(input_count, none),
    silent: Set.of(List.filled_by(input_count, input => input)),
    mark: NeedsMark { silent: input_count },
  }
}

pub fn Latest.set(edit self, input: Size, notice: Notice) {
  proved require input < @notices.size
  proved require if @notices[input] is some(earlier) { earlier.is_no_newer_than(notice) }
  claim @notices.size == old @notices.size and every index, now in @notices {
    if index == input { identical(now, notice) } else { identical(now, (old @notices)[index]) }
  }

  earlier = replace(edit @notices[input], notice)
  news = if earlier is none { first_news(notice, @common) } else { notice.changes_from(earlier) }
  if earlier is none {
    @silent.swap_remove(input)
    @mark.silent = @silent.size
    @readers.add_input(news, @lags.newest)
  }

  prove every other: Size, source: CellId {
    reached(@notices, other, source)
      == if other == input {
        notice.versions().get(source)
      } else {
        reached(old @notices, other, source)
      }
  }

  prove every source: CellId {
    @lags.is_right_about(
      source,
      @notices,
      if news.any(change => change.0 == source) { input } else { none },
    )
  } by {
    prove (old @lags).is_right_about(source, old @notices, none)
  }

  prove every source: CellId { @readers.are_right_about(source, @notices) } by {
    prove (old @lags).is_right_about(source, old @notices, none)
    prove (old @readers).are_right_about(source, old @notices)
  }

  for done, (source, version) in news {
    invariant @readers.are_right(@notices) and is_common(@common, @lags, @readers)
    invariant every id: CellId {
      @lags.is_right_about(id, @notices, none)
        or (@lags.is_right_about(id, @notices, input)
          and any later in done..news.size { news[later].0 == id })
    }

    @mark.count(@lags.behind.get(source), -1)
    if @lags.update(source, input, version, edit @readers, @notices) {
      // It may have the version of this source that has just stopped being the newest.
      @common = none
    }

    @mark.count(@lags.behind.get(source), 1)
  }

  if earlier is none and news.size > little_news { @find_common(notice) }
}

// The versions on an input's first notice that may be news.
fn first_news(notice: Notice, common: Label?) -> List<(CellId, Version)> {
  claim notice.label.lists_changes(result, common)

  if common is some(known) { notice.label.changes_from(known) } else { notice.label.entries() }
}

fn Latest.find_common(edit self, notice: Notice) {
  claim identical(self, Latest { ..old self, common: @common })

  common = notice.label.entries().filter(((source, version)) => {
    @readers.is_shared(source) and @lags.newest.get(source) == version
  })

  if not common.is_empty() { @common = Label(Map.of_pairs(common)) }
}

fn NeedsMark.count(edit self, lag: read Lag?, sign: Int) {
  Lag { inputs, number } = lag else return
  @lagging += sign * inputs.size
  @sum += i128(sign * inputs.size) * number
}

spec fn is_common(common: Label?, lags: Lags, readers: Readers) -> Bool {
  if common is some(label) {
    every source, version in label.versions() {
      readers.is_shared(source) and lags.newest.get(source) == version
    }
  }
}
