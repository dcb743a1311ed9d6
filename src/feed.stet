// One connection's place in the log, and whether its player has hushed it. This isn't saved or
// shared, so a hush ends with its connection, and nobody else can tell.
import ./report
import ./state { State }

pub type Feed {
  next_entry: Int,                   // The first that the player hasn't had.
  pub readonly next_unchecked: Int,  // The first that has been neither sent nor held.
  is_hushed: Bool = false,
}

// Follows the log from its present end.
pub fn Feed.new(state: State) -> Feed {
  Feed { next_entry: state.log_end, next_unchecked: state.log_end }
}

// Returns what to tell the player.
pub fn Feed.hush(edit self) -> Text {
  claim self == Feed { ..old self, is_hushed: true }

  @is_hushed = true
  "The log is held. Type hush off, or give an order, to catch up."
}

// Returns what to tell the player, or none if they weren't hushed.
pub fn Feed.end_hush(edit self) -> Text? {
  claim self == Feed { ..old self, is_hushed: false }

  if not @is_hushed { return none }
  @is_hushed = false
  "The log is back."
}

// What to send the player now. Some kinds of warning end a hush, or they could pass the limit
// unwarned. Such a warning can't just be let through, since it would then be out of order.
pub fn Feed.take_news(edit self, state: State) -> List<Text> {
  // A hush loses nothing: the player keeps their place in the log, and later gets the news from it.
  claim if @is_hushed {
    old @is_hushed and result.is_empty() and @next_entry == old @next_entry
  } else {
    spec missed = news_from(state, old @next_entry)
    @next_entry == state.log_end and result[if old @is_hushed { 1 } else { 0 }..] == missed
  }

  // Every new entry is checked. A warning of danger is never held, and nor is a seal's.
  claim @next_unchecked == state.log_end
  claim every number in old @next_unchecked..state.log_end {
    if state.entry(number) is some(entry) and entry.warning is some(:danger | :course_by_seal) {
      not @is_hushed
    }
  }

  // Nor, in danger, is one that the log may have dropped.
  claim if state.nautilus.is_in_danger() and @is_hushed { old @next_unchecked >= state.log_start() }

  unchecked = replace(edit @next_unchecked, state.log_end)
  if @is_hushed and not must_end_hush(state, unchecked) { return [] }
  var news = news_from(state, @next_entry)
  @next_entry = state.log_end
  if @end_hush() is some(notice) { news.insert(0, notice) }
  news
}

// What to send a player whose order has changed the game from `before` to `after`.
pub fn Feed.take_news_of_order(edit self, before: State, after: State) -> List<Text> {
  // They get what they'd have got without the order, and then what it logged, however far behind
  // they were. They get none of it again.
  spec missed = news_from(before, old @next_entry)
  spec logged = news_from(after, before.log_end)
  claim result[if old @is_hushed { 1 } else { 0 }..] == missed + logged
  claim not @is_hushed and @next_entry == after.log_end

  var news = List<Text>()
  if @end_hush() is some(notice) { news.push(notice) }

  // The order's entries may have pushed some that the player is owed out of `after`.
  news.append(@take_news(before))
  news + @take_news(after)
}

// What a player has yet to be sent, if they've had the log up to this entry.
fn news_from(state: State, next_entry: Int) -> List<Text> {
  // They get every entry that they haven't had, or else the readings, which end with any warning.
  claim if next_entry >= state.log_start() {
    every number in next_entry..state.log_end {
      if state.entry(number) is some(entry) { result.has(entry.text) }
    }
  } else {
    result.has(report.readings(state.nautilus))
  }

  if next_entry >= state.log_start() { return state.log_from(next_entry) }

  // What was missed may have held a warning, and the readings repeat any that still stands.
  ["You fell behind, and missed some of the log.", report.readings(state.nautilus)]
}

fn must_end_hush(state: State, first_unchecked: Int) -> Bool {
  may_have_lost_warning = first_unchecked < state.log_start() and state.nautilus.is_in_danger()
  may_have_lost_warning or state.warnings_from(first_unchecked).any(kind => kind.ends_hush)
}
