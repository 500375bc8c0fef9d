// The work as the browser holds it from one visit to the next, for all of its tabs.
import storage
import ./history
import ./work { Work }

live slot =
  storage.slot("work", Work.at_first(), on.outside_change: history.hear_other_tab(@current.gold))

pub live current: Work = @slot.value

// This outlasts the next save, which moves the unreadable text to "work.unread".
pub var has_unread_notice = false

pub fn dismiss_unread_notice() { @has_unread_notice = false }

task notice_unread_work {
  run while @slot.is_unreadable

  @has_unread_notice = true
}

// News of another tab's save takes a moment to arrive, so a change starts by looking for one.
pub fn look_for_news() {
  was_unreadable = copy @slot.is_unreadable
  @slot.read_again()

  // The change will have saved over it before the task can notice.
  if @slot.is_unreadable and not was_unreadable { @has_unread_notice = true }
}

pub fn save(change: pure fn(edit Work)) {
  @slot.change(it => {
    change(edit it)
    it.note_any_find()
  })

  history.note_own_save(@current.gold)
}
