// Measures the Decisions box, and scrolls it to the item that matters.
import page
import ../rehearsal

pub const list_id: HtmlName = "decision-list"

// `index` is the item's place in the advice.
pub fn item_id(index: Int) -> HtmlName { "advice-{index}" }

// Whether the box could show more of this item than it does. Scrolling rounds by up to a pixel.
pub fn is_cut_off(index: Int) -> Bool {
  list = page.rect("#{list_id}") else return false
  item = page.rect("#{item_id(index)}") else return false
  shown = min(item.y + item.height, list.y + list.height) - max(item.y, list.y)
  shown < min(item.height, list.height) - 1.0
}

// This scrolls the page too if it has to.
pub fn scroll_to_item(index: Int) { Window.scroll_into_view(item_id(index)) }

// It draws nothing, and scrolls the box as the clock stops and goes on.
pub view FollowTheClock(shows_all: Bool) {
  live first_new = rehearsal.advice.find_where(item => rehearsal.is_waiting_for(item))

  task show_stop {
    run while rehearsal.clock == :waiting
    restart on rehearsal.now

    await next_draw()
    if @first_new is some(index) { scroll_to_item(index) }
  }

  // After that, only an item that's cut off is scrolled to, since the director may be using the
  // panels below.
  task keep_new_item_in_view {
    run while rehearsal.clock == :waiting
    restart on rehearsal.race.orders.size, shows_all

    await next_draw()
    loop {
      if @first_new is some(index) and is_cut_off(index) { scroll_to_item(index) }
      await Window.wait_for(["resize"])
    }
  }

  // A stop may have scrolled the most urgent items out of the box.
  task turn_back_to_top {
    run while rehearsal.clock == :running

    Window.scroll(list_id, 0, 0)
  }
}
