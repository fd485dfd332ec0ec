// Finds the numbered lists among a wording's brackets. A list may run down the margin or within a
// paragraph, and may have other lists inside it.
import ./tokens { Gap }

// What a bracket would be if no list took it in.
pub type Reading =
  | label     // it follows no amount in words, or is a label by its shape
  | complete  // "ten days (2)"
  | bare      // "ten (2) copies"
  | unlikely  // "ten (2) days", or "clause (2)", which usually numbers something elsewhere

// A bracket that holds a number that a list could have. `open` is the index of its first term.
pub data Item { open: Int, number: Int, gap: Gap, paragraph: Int, reading: Reading }

// Maps the `open` of each item that takes its place in a list to the number of labels in that list.
pub fn labels_among(items: [Item]) -> Map<Int, Int> {
  margin_lists = lists_in(at_margin(items))
  var sizes = Map<Int, Int>()
  for list in margin_lists { add_list(edit sizes, list) }

  for stretch in stretches(items, margin_lists) {
    // "One (1) original and two (2) copies" counts upward too, but nothing there has to be a label.
    for list in lists_in(stretch) {
      if list.any(is_label) { add_list(edit sizes, list) }
    }
  }

  sizes
}

// A run-in list that shares a label with a margin list takes in all of that one's.
fn add_list(edit sizes: Map<Int, Int>, list: [Item]) {
  size = list.sum(item => sizes.get(item.open) else 1)
  for item in list { sizes[item.open] = size }
}

fn is_label(item: Item) -> Bool { item.reading == :label }

// Leaves out a count that's wrapped onto a new line, if a run-in label nearby has its number.
fn at_margin(items: [Item]) -> List<Item> {
  run_in = items.filter(item => not item.gap.starts_line() and item.reading != :unlikely)
  taken = Set.of(run_in.map(item => (item.paragraph, item.number)))
  items.filter(item => {
    item.gap.starts_line()
      and not (item.reading == :unlikely and taken.has((item.paragraph, item.number)))
  })
}

// Splits the items at each paragraph and at each label of a margin list, since a run-in list lies
// between those. But a run-in list that's wrapped may have a few labels at the margin by chance, so
// it can lead up to the first label of a margin list, or carry on from the last.
fn stretches(items: [Item], margin_lists: [List<Item>]) -> List<List<Item>> {
  var list_of = Map<Int, Int>()
  for at, list in margin_lists {
    for item in list { list_of[item.open] = at }
  }

  var found = List<List<Item>>()
  for paragraph in items.chunks_by(item => item.paragraph) {
    var stretch = List<Item>()
    for at, item in paragraph {
      index = list_of.get(item.open) else {
        stretch.push(item)
        continue
      }

      list = margin_lists[index]
      label = Item { ..item, reading: :label }
      if item == list[0] { stretch.push(label) }
      found.push(replace(edit stretch, []))

      // If a list has kept to the margin since (1), "two (3) copies" in its last item is a count.
      could_carry_on = list[0].number > 1
        or (paragraph.get(at + 1) is some(next)
          and (next.reading == :complete or (is_label(next) and next.number == item.number + 1)))
      if could_carry_on and item == list[list.size - 1] { stretch.push(label) }
    }

    found.push(stretch)
  }

  found
}

// Returns each run of two or more items that count upward.
fn lists_in(items: [Item]) -> List<List<Item>> {
  var outline = Outline {}, skipped_from = 0
  for at, item in items {
    if item.reading == :unlikely { continue }

    for missing in outline.missing_before(item, items[skipped_from..at]) { outline.add(missing) }
    outline.add(item)
    skipped_from = at + 1
  }

  outline.finish()
}

// `open` has the lists that a later item could still join, with the latest last. None is empty.
type Outline { open: List<List<Item>> = [], closed: List<List<Item>> = [] }

// Lists that follow one another look like lists inside one another. So only this many can be
// carried on, or every list that had ended would wait for its next number forever.
const max_nesting = 3

// Each amount could begin a list. Looking back past all of them would take quadratic time.
const max_lists_searched = 100

// Returns the index of the latest open list that fits.
fn Outline.latest(self, fits: fn([Item]) -> Bool) -> Int? {
  var nesting = 0
  for at in reverse max(@open.size - max_lists_searched, 0)..@open.size {
    if fits(@open[at]) { return at }
    if @open[at].size > 1 { nesting += 1 }
    if nesting == max_nesting { break }
  }

  none
}

fn Outline.awaiting(self, number: Int) -> Int? {
  @latest(list => list[0].number + list.size == number)
}

// An unlikely bracket is only a label if its number would otherwise be missing. Returns those that
// fill such a gap before the item.
fn Outline.missing_before(self, item: Item, unlikely: [Item]) -> List<Item> {
  var missing = List<Item>(), number = item.number
  for other in reverse unlikely {
    if other.number == number - 1 and @awaiting(number) is none {
      missing.push(other)
      number -= 1
    }
  }

  missing.reversed()
}

fn Outline.add(edit self, item: Item) {
  if @awaiting(item.number) is some(at) {
    if is_label(item) or item.gap.starts_line() or not @has_taken_over(at + 1) {
      @carry_on(at, item)
    }
  } else if is_label(item) and @latest(list => has_lent(list, item)) is some(at) {
    @carry_on(at, item)
  } else if is_label(item) or not @repeats_last(item) {
    @open.push([item])
  }
}

// Whether the list has given a label's number, and those after it, only to brackets that could be
// amounts. The label then takes it back, as in "(1) send ten (2) copies; (2) pay".
fn has_lent(list: [Item], label: Item) -> Bool {
  at = label.number - list[0].number
  0 < at < list.size
    and not list[at..].any(is_label)
    and (label.gap == :paragraph or label.paragraph == list[at].paragraph)
}

// As in "(2) send two (2) copies". A second (1) may begin an inner list, so `finish` decides that.
fn Outline.repeats_last(self, item: Item) -> Bool {
  item.number != 1 and @open.last() is some(list) and list[list.size - 1].number == item.number
}

// Whether an open list could be just the rest of the one before it. In "(1) send one (1) copy; (2)
// pay", the first (1) has no (2) unless the second is an amount.
fn Outline.has_taken_over(self, at: Int) -> Bool {
  @open.get(at - 1) is some([only])
    and @open.get(at) is some(list)
    and list[0].number == only.number
    and not is_label(list[0])
    and list.any(is_label)
}

// Puts the item in its place in a list, which becomes the latest. A sure label ends the lists
// inside that one, and shows that what an outer list has taken since this one began were amounts.
fn Outline.carry_on(edit self, at: Int, item: Item) {
  var list = @open.remove(at)
  if is_label(item) {
    for other in @open.split_off(at) {
      if other[0].open > list[0].open {
        @closed.push(other)
      } else {
        last = other.find_last_where(taken => taken.open < list[0].open or is_label(taken))
        @open.push(other[..(last else panic("it began earlier")) + 1])
      }
    }
  }

  list.truncate(item.number - list[0].number)
  list.push(item)
  @open.push(list)
}

fn Outline.finish(edit self) -> List<List<Item>> {
  for at in 1..@open.size {
    if @has_taken_over(at) { @open[at][0] = @open[at - 1][0] }
  }

  (@open + @closed).filter(list => list.size > 1)
}
