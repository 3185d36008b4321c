// A book's orders, deliveries and returns by month, with its readers wherever they're known.
import ../rules/calendar { year_of }
import ../rules/choices { Printing }
import ../rules/knowledge { KnownMonth }
import ../rules/units { Month }
import ./chart_frame { Frame, area, line }
import ./format { date, short_month }

// With `unveils`, the readers are drawn in slowly, for the first sight of them.
pub view Chart(
  history: List<KnownMonth>,
  from: Month,
  until: Month,
  coming: List<Printing> = [],
  unveils: Bool = false,
) {
  var pointed: Month? = none

  live months = history.filter(it => from <= it.month < until)
  live frame = Frame.around(@months, from, until)
  live current = @months.first_where(it => it.month == @pointed) else @months.last()

  fn step(change: Int) {
    month = (@current?.month else return) + change
    if @months.any(it => it.month == month) { @pointed = month }
  }

  <figure class="chart">
    if @current is some(current) { <Readout known={current}/> }
    <div
      class="plot"
      tabindex="0"
      role="group"
      aria-label="Copies by month. The left and right arrow keys read each month."
      on.pointermove={@pointed = @frame.month_at(event.x / event.width)}
      on.pointerleave={@pointed = none}
      on.keydown.left={step(-1)}
      on.keydown.right={step(1)}
    >
      <FirmMonths
        frame={@frame}
        firm={@months.filter(it => it.terms is :firm).map(it => it.month)}
      />
      <Fog frame={@frame} hidden={@months.filter(it => it.readers is none)}/>
      <svg viewBox={@frame.view_box()} preserveAspectRatio="none" aria-hidden="true">
        <Orders frame={@frame} months={@months}/>
        if @pointed is some(month) and month == @current?.month {
          <rect
            class="cursor"
            x={month}
            width="1"
            y={-@frame.top}
            height={@frame.top + @frame.depth}
          />
        }
      </svg>
      <svg
        class.unveils={unveils}
        viewBox={@frame.view_box()}
        preserveAspectRatio="none"
        aria-hidden="true"
      >
        <Wave
          class="readers"
          values={@months.filter_map(it => it.readers.map(readers => (it.month, Int(readers))))}
        />
      </svg>
      <svg viewBox={@frame.view_box()} preserveAspectRatio="none" aria-hidden="true">
        <Bars months={@months}/>
      </svg>
      <Labels frame={@frame} months={@months} coming={coming}/>
    </div>
  </figure>
}

// This is the chart's key, and also gives the figures for one month.
view Readout(known: KnownMonth) {
  <figcaption aria-live="polite">
    <span class="when">
      {date(known.month)}
      if known.terms is :firm { " · Firm sale" }
      if known.was_promoted { " · ★ Publicity" }
    </span>
    <span class="key ordered">"Ordered " <b>{known.ordered.with_commas()}</b></span>
    <span class="key sent">"Sent " <b>{known.sent.with_commas()}</b></span>
    <span class="key returned">"Returned " <b>{known.returned.with_commas()}</b></span>
    <span class="key readers">"Readers " <b>{known.readers?.with_commas() else "?"}</b></span>
  </figcaption>
}

view Orders(frame: Frame, months: List<KnownMonth>) {
  for level in frame.grid_levels() {
    <line class.axis={level == 0} x1={frame.from} x2={frame.until} y1={-level} y2={-level}/>
  }
  <Wave class="ordered" values={months.map(it => (it.month, Int(it.ordered)))}/>
}

view Bars(months: List<KnownMonth>) {
  for it in months {
    <rect class="bar sent" x="{it.month}.3" width="0.4" y={-it.sent} height={it.sent}/>
    <rect class="bar returned" x="{it.month}.3" width="0.4" y="0" height={it.returned}/>
  }
}

view Wave(values: List<(Month, Int)>, ...g) {
  <g ...>
    <polygon points={area(values)}/>
    <polyline points={line(values)}/>
  </g>
}

view Fog(frame: Frame, hidden: List<KnownMonth>) {
  first = hidden.first() else return

  <div
    class="fog"
    style.left="{frame.percent_across(F64(first.month))}%"
    style.width="{frame.percent_across(F64(frame.from + hidden.size))}%"
  >
    <span>"Readers unknown until January"</span>
  </div>
}

// Shops don't exaggerate in these months, so a fall in their orders needn't be a slump.
view FirmMonths(frame: Frame, firm: List<Month>) {
  for first in firm.filter(month => not firm.any(other => other + 1 == month)) {
    last = firm.first_where(month => month >= first and not firm.has(month + 1)) else continue
    <div
      class="firm"
      style.left="{frame.percent_across(F64(first))}%"
      style.width="{frame.percent_across(F64(frame.from + last + 1 - first))}%"
    >
      <span>"Firm"</span>
    </div>
  }
}

view Labels(frame: Frame, months: List<KnownMonth>, coming: List<Printing>) {
  live spacing = if frame.width() <= 12 { 1 } else if frame.width() <= 30 { 3 } else { 12 }

  for level in frame.grid_levels() {
    <span class="level" style.top="{frame.percent_down(level)}%">{level.abs().with_commas()}</span>
  }
  for month in frame.from..frame.until {
    left = frame.percent_across(F64(month) + 0.5)
    due = coming.filter(it => it.due() == month).sum(it => it.run.copies)
    if month % 12 == 0 {
      <b class="tick" style.left="{left}%">"Yr {year_of(month)}"</b>
    } else if month % @spacing == 0 {
      <span class="tick" class.wide-only={month % 3 != 0} style.left="{left}%">
        {short_month(month)}
      </span>
    }
    if months.any(it => it.month == month and it.was_promoted) {
      <span class="promoted" style.left="{left}%">"★"</span>
    }
    if due > 0 {
      <span class="due" style.left="{left}%" style.top="{frame.percent_down(0)}%">
        "{due.with_commas()} due"
      </span>
    }
  }
}
