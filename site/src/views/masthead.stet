// The bar along the top: the date, the money, and the button that moves time on.
import icons { Icon }
import ../game
import ../rules/calendar
import ../rules/costs { basic_overdraft }
import ../screen
import ./format { date, month_name, pounds }

pub view Masthead() {
  <header class="masthead">
    <h1>"Sale " <i>"or"</i> " Return"</h1>
    <dl>
      <div>
        <dt id="today">
          if game.house.is_over() { "The end" } else { {date(game.house.month)} }
        </dt>
        <dd><Timeline/></dd>
      </div>
      <div>
        <dt>"Cash"</dt>
        <dd id="cash" class.danger={game.house.cash < 0}>{pounds(game.house.cash)}</dd>
      </div>
      <div
        tabindex="0"
        data-tip="The bank lends {pounds(basic_overdraft)}, plus half of what your books took in the last twelve months. A book's first year on sale doesn't count."
      >
        <dt>"Overdraft limit"</dt>
        <dd id="overdraft">{pounds(game.house.overdraft_limit())}</dd>
      </div>
    </dl>
    <Menu/>
    <TurnButtons/>
  </header>
}

view Menu() {
  <nav aria-label="Game">
    <button class="ghost" aria-label="Annual chart" on.click={screen.open(:report)}>
      <Icon name={icons.chart_area}/> <span class="wide-only">"Annual chart"</span>
    </button>
    <button
      class="ghost icon"
      aria-label="New game"
      data-tip="New game"
      on.click={screen.open(:new_game)}
    >
      <Icon name={icons.rotate_ccw}/>
    </button>
    <button
      class="ghost icon"
      aria-label="How to play"
      data-tip="How to play"
      on.click={screen.open(:help)}
    >
      <Icon name={icons.circle_question_mark}/>
    </button>
  </nav>
}

const double_click_ms = 500.0

view TurnButtons() {
  var clicked_at: F64? = none

  // A month can't be taken back, so the rest of a double click is dropped. That goes by the time,
  // since devices differ in which clicks they count as a pair. Enter and Space have a count of 0.
  fn end_month(click: PointerEvent) {
    if click.click_count > 0 {
      if @clicked_at is some(last) and click.time_stamp - last < double_click_ms { return }
      @clicked_at = click.time_stamp
    }

    screen.end_month()
  }

  <div class="turn">
    <button
      disabled={not game.can_undo}
      data-tip="Take back this month's last decision"
      on.click={game.undo()}
    >
      <Icon name={icons.undo_2}/> "Undo"
    </button>
    if game.house.is_over() {
      <button class="primary" on.click={screen.open(:ending)}>"See how it ended"</button>
    } else {
      <button class="primary" on.click={end_month(event)}>
        "End {month_name(game.house.month)}" <Icon name={icons.arrow_right}/>
      </button>
    }
  </div>
}

// There's a tick for each month of the game, with a gap between the years.
view Timeline() {
  <svg
    viewBox="0 0 200 20"
    role="img"
    aria-label="{calendar.closing_month - game.house.month} months left"
  >
    for month in 0..calendar.closing_month {
      <rect
        class.past={month < game.house.month}
        class.now={month == game.house.month}
        x={month * 3 + month / 12 * 5}
        y={if month == game.house.month { 0 } else { 4 }}
        width="2"
        height={if month == game.house.month { 20 } else { 12 }}
      />
    }
  </svg>
}
