// The buildings on the high street. Each stands on a pavement at y = 112.
import ../rules/figures { Figures, no_trade }
import ../rules/shops { Shop }

pub view Shopfront(shop: Shop, trade: Figures = no_trade) {
  // A busier shop is taller.
  live eaves = 62 - shop.share * 5 / 2

  <svg
    viewBox="0 0 80 122"
    class="shop wall-{shop.id() * 3 % 5} paint-{shop.id() % 7}"
    aria-hidden="true"
  >
    <g transform="translate(0 {@eaves})">
      <rect class="wall" x="56" y="-13" width="7" height="14"/>
      <rect class="wall" x="3" width="74" height={112 - @eaves}/>
      <path class="roof" d={roofs[shop.id() % roofs.size]}/>
      if shop.share >= 4 {
        for x in [13, 35, 57] {
          <rect class="glass" x={x} y="5" width="10" height={min(14, 57 - @eaves)}/>
        }
      }
      if trade.ordered > 0 { <OrderSlip trade={trade}/> }
    </g>
    <rect class="paint" x="5" y="67" width="70" height="45"/>
    <text class="sign" x="40" y="79">{shop.label}</text>
    <rect class="glass" x="10" y="85" width="42" height="20"/>
    <rect class="glass" x="58" y="85" width="12" height="16"/>
    <path class="spines" d="M14 105v-9m4 9v-11m4 11v-8m13 8v-10m4 10v-8m8 8l-3-10"/>
    if shop.id() % 2 == 0 { <path class="awning" d="M5 86h70"/> }
    if trade.sent_back > 0 {
      <g class="crate">
        <rect x="16" y="104" width="48" height="17" rx="2"/>
        <text x="40" y="117">"← {trade.sent_back.with_commas()}"</text>
      </g>
    }
  </svg>
}

const roofs: List<Text> = ["M0 1L40-13L80 1z", "M1 1l9-10h60l9 10z", "M2 1v-4h24q14-14 28 0h24v4z"]

// The slip fills from the left with the share of the order that was sent.
view OrderSlip(trade: Figures) {
  <g class="slip" transform="translate(14 -36)">
    <path
      class={if trade.sent < trade.ordered { "unfilled" } else { "whole" }}
      d="M0 0h52v20h-21l-5 4-5-4h-21z"
    />
    <rect class="filled" width={52 * trade.sent / trade.ordered} height="20"/>
    <text x="26" y="15">{trade.ordered.with_commas()}</text>
  </g>
}

pub view Printworks(note: Str, is_busy: Bool) {
  <svg viewBox="0 0 160 122" class="works" id="printworks" role="img" aria-label="Printer: {note}">
    if is_busy {
      for puff in 0..3 {
        <circle class="smoke" cx="25" cy="22" r="6" style.animation-delay="{-puff}s"/>
      }
    }
    <path class="brick" d="M8 112V56h10l2-30h10l2 30l40-18v18l40-18v18l40-18v74z"/>
    <path class="ridge" d="M32 56l40-18v18l40-18v18l40-18"/>
    <text class="sign" x="80" y="73">"THE PRINTER"</text>
    <rect class="glass" x="16" y="82" width="128" height="22"/>
    <text class="note" x="80" y="98">{note}</text>
  </svg>
}

const boxes_in_a_row = 10

pub view Warehouse(copies: Int) {
  // The pile grows with the square root, so that both a hundred and ten thousand copies show.
  live boxes = (F64(copies).sqrt() / 3.0).ceil().to_int_clamped(0, 3 * boxes_in_a_row)
  live note = if copies == 0 { "empty" } else { copies.with_commas() }

  <svg
    viewBox="0 0 160 122"
    class="works"
    id="warehouse"
    role="img"
    aria-label="Warehouse: {@note}"
  >
    <path class="timber" d="M8 112V40L80 14l72 26v72z"/>
    <path class="ridge" d="M3 42L80 14l77 28"/>
    <text class="sign" x="80" y="47">"YOUR WAREHOUSE"</text>
    <text class="sign count" x="80" y="67">{@note}</text>
    <rect class="doorway" x="18" y="74" width="124" height="38"/>
    for box in 0..@boxes {
      <rect
        class="box"
        x={21 + box % boxes_in_a_row * 12}
        y={101 - box / boxes_in_a_row * 12}
        width="11"
        height="11"
      />
    }
  </svg>
}

pub view Van(label: Str, is_returning: Bool) {
  <svg viewBox="0 0 130 30" class="van" class.back={is_returning} role="img" aria-label={label}>
    <g transform={if is_returning { "translate(130 0) scale(-1 1)" } else { "scale(1)" }}>
      <path class="paint" d="M2 1h102v5h13l10 9v9H2z"/>
      <path class="glass" d="M108 9h8l6 6h-14z"/>
      for x in [16, 112] { <circle class="wheel" cx={x} cy="24" r="4"/> }
    </g>
    <text x={if is_returning { 77 } else { 53 }} y="16">
      {label}
    </text>
  </svg>
}
