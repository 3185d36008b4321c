import browser
import icons { Icon }
import ../game
import ./letters { letters }

pub view Post() {
  <section class="panel post" aria-label="The post" aria-live="polite">
    <h2 class="eyebrow">"The post"</h2>
    <Letters key={game.house.month}/>
  </section>
}

// The list's last letter has this much padding, in pixels, which isn't worth scrolling for.
const blank_end = 6.0

view Letters() {
  var tray: HTMLElement? = none
  var has_more = false

  fn measure() {
    box = @tray else return
    @has_more = F64(box.scroll_height - box.client_height) - box.scroll_top > blank_end
  }

  // A move can add a letter or take one away, and a narrow window shows them all.
  fn watch(box: HTMLElement) {
    @tray = box
    observer = ResizeObserver(_ => measure())
    observer.observe(box)
    if box.first_element_child is some(list) { observer.observe(list) }
  }

  fn read_on() {
    box = @tray else return
    box.scroll_top += F64(box.client_height) * 0.7
  }

  <div class="tray" tabindex="0" on.mount={watch(element)} on.scroll={measure()}>
    <ul>
      for i, letter in letters(game.house) key i {
        <li class.urgent={letter.is_urgent}><b>"{letter.from}: "</b> {letter.text}</li>
      }
    </ul>
  </div>
  if @has_more {
    <div class="more" aria-live="off">
      <button class="small" on.click={read_on()}>
        "More letters" <Icon name={icons.arrow_down}/>
      </button>
    </div>
  }
}
