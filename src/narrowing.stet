// Closes the choices that can't go with the articles' conditions.
part of choices

fn Choices.insist(edit self, problem: Problem, article: Size, condition: Condition) {
  @insisted[article].push(condition)
  for index, shown in problem.run {
    if shown.article != article { continue }
    @windows[index].retain(page => problem.allows(condition, shown, page))
    if ties(condition, shown) { @is_tied[index] = true }
  }
}

fn Window.retain(edit self, is_kept: fn(Int) -> Bool) {
  for page in @first..=@last {
    if not is_kept(page) { @has_page[page - 1] = false }
  }

  while @first <= @last and not @has_page[@first - 1] { @first += 1 }
  while @first <= @last and not @has_page[@last - 1] { @last -= 1 }
}

// Leaves only the pages and placements that some layout of the whole run allows, and gives up
// the preferences that none meets. If there's no such layout, a window ends up empty.
pub fn Choices.narrow(edit self, problem: Problem) {
  var is_free = List.filled(problem.page_count(), true)
  for ad, open in @open {
    if @is_placed[ad] and open.has_page.find(true) is some(at) { is_free[at] = false }
  }

  for edit window in @windows { window.retain(page => is_free[page - 1]) }
  for index in 1..@windows.size {
    follow(edit @windows[index], @windows[index - 1], @is_tied[index])
  }

  for index in reverse 1..@windows.size {
    precede(edit @windows[index - 1], @windows[index], @is_tied[index])
  }

  for page in 1..=problem.page_count() {
    if @has_room_on(page) { continue }
    for edit open in @open { open.has_page[page - 1] = false }
  }

  @faceable = List.filled_by(@windows.size, index => {
    var window = copy @windows[index]
    window.retain(page => @has_room_opposite(index, page))
    window
  })

  possible = @undecided.filter(it => @can_meet(problem, it.article, [it.condition]))
  @given_up += @undecided.size - possible.size
  @undecided = possible
}

// Counts the article preferences that were given up, and the fewest more that will have to be
// because they clash with others of the same article.
pub fn Choices.preferences_lost(self, problem: Problem) -> Int {
  var lost = Int(@given_up)
  for preferences in @undecided.chunks_by(it => it.article) {
    lost += @fewest_missed(problem, preferences, [])
  }

  lost
}

fn Choices.fewest_missed(
  self,
  problem: Problem,
  preferences: [ArticlePreference],
  met: [Condition],
) -> Int {
  preference = preferences.first() else return 0
  more = met + [preference.condition]
  var fewest: Int = preferences.size
  if @can_meet(problem, preference.article, more) {
    fewest = @fewest_missed(problem, preferences[1..], more)
  }

  if fewest > 1 {
    fewest = min(fewest, 1 + @fewest_missed(problem, preferences[1..], met))
  }

  fewest
}

fn Choices.can_meet(self, problem: Problem, article: Size, wanted: [Condition]) -> Bool {
  var previous: Window? = none
  for index, shown in problem.run {
    if shown.article != article { continue }
    var window = copy @windows[index]
    window.retain(page => wanted.all(it => problem.allows(it, shown, page)))
    if previous is some(before) {
      follow(edit window, before, @is_tied[index] or wanted.any(it => ties(it, shown)))
    }

    if window.first > window.last { return false }
    previous = window
  }

  true
}

fn follow(edit window: Window, previous: Window, is_tied: Bool) {
  window.retain(page => if is_tied { previous.has(page - 1) } else { page > previous.first })
}

fn precede(edit window: Window, next: Window, is_tied: Bool) {
  window.retain(page => if is_tied { next.has(page + 1) } else { page < next.last })
}

fn Choices.has_room_on(self, page: Int) -> Bool {
  for next in 0..=@windows.size {
    if @has_room_before(next, page) { return true }
  }

  false
}

// True if the page of the run at `index` can be on `page`, with no other across the spread.
fn Choices.has_room_opposite(self, index: Size, page: Int) -> Bool {
  if is_right_page(page) { return @has_room_before(index + 1, page + 1) }
  @has_room_before(index, page - 1)
}

// True if the run can stop short of `page`, and go on after it from index `next`.
fn Choices.has_room_before(self, next: Size, page: Int) -> Bool {
  if next > 0 and @windows[next - 1].first >= page { return false }
  next == @windows.size or (@windows[next].last > page and not @is_tied[next])
}
