import widgets/shortcuts
import ../commands { commands }
import ../game
import ../rules/choices { Terms, remainder_price }
import ../rules/costs
import ../rules/stamps { Stamp }
import ./format { pounds }
import ./sheet { Sheet }

pub view Help() {
  <Sheet title="How to play" is_wide={true}>
    <div class="topics">
      <Topic title="The aim">
        "Last five years, and leave the house worth as much as you can. It's valued at its cash, "
        "less refunds for unsold sale-or-return copies, plus its books' steady readers."
      </Topic>
      <Topic title="A month">
        "You decide what to sign, print and promote. Then last month's vans arrive, readers buy "
        "what they can find, the printer delivers, and the shops' new orders go out."
      </Topic>
      <Topic title="Orders aren't readers">
        "A shop wants two months of its own sales. When you run short, you share copies out in "
        "proportion to the orders, so shops learn to ask for up to four times what they need."
      </Topic>
      <Topic title="Sale or return">
        "A shop pays as you send. Unless it bought them firm, it can send back spare copies after "
        "three months, and you refund exactly what it paid. Some of your cash is never really yours."
      </Topic>
      <Topic title="What shops could ask back">
        "The figure under a book's copies is the most that you could have to refund for the "
        "sale-or-return copies already sent, without carriage. It may err high, because this year's "
        "sales come off it only in January or when the game ends."
      </Topic>
      <Topic title="Firm sale">
        "For six months, shops order only what they need of a book, and those copies never come "
        "back. They get {Terms.firm.extra_discount} more points of discount, so 40% off becomes "
        "{40 + Terms.firm.extra_discount}%. You can't stop it early, and shortages still alarm them, "
        "which shows afterwards. Copies sent on sale or return stay that way."
      </Topic>
      <Topic title="Remainders">
        "A dealer pays {pounds(remainder_price)} a copy from your warehouse, at once and with no "
        "carriage. The bank won't lend against it. His cheap copies take a quarter of the book's "
        "readers for six months, which start again if you sell him more."
      </Topic>
      <Topic title="Selling up">
        "From July of year 5, the trade knows that you're selling up, so you can't remainder or "
        "sell firm. Any firm sale ends with June."
      </Topic>
      <Topic title="Prices">
        match game.house.price_rule {
          :on_the_copy => {
            "A copy carries the price of the day it was sent. A shop's readers go by its oldest copy, "
            "or by today's price if it has none. So a new price reaches readers only as the older "
            "copies go."
          }
          :of_the_day => {
            "In this game, a new price reaches every reader at once. It was saved under an earlier "
            "rule, which it keeps to its end."
          }
        }
      </Topic>
      <Topic title="Clues">
        "Visit one shop a month, and watch whether orders follow a delivery. The critic and your "
        "reader are right more often than not. Each January, the chart shows the truth."
      </Topic>
      <Topic title="The bank">
        "The office costs {pounds(costs.office_rent)} a month, carriage {costs.carriage_per_copy}p a "
        "copy each way, and debt {costs.interest_percent}% a month. Books over a year old raise your "
        "overdraft. End two months running beyond it, and you're closed."
      </Topic>
      <shortcuts.Sheet commands={commands} class="wide-only keys"/>
      <div class="stamps">
        <Topic title="The chart's stamps">
          "Each judges one year of a book."
          for stamp in Stamp.all {
            <span class="meaning"><b>"{stamp.label}: "</b> {meaning(stamp)}</span>
          }
        </Topic>
      </div>
    </div>
  </Sheet>
}

table meaning(stamp: Stamp) -> Str {
  :hit           => "Word of mouth brought it a crowd of readers."
  :echo          => "Its orders far outran its readers, or many copies came back."
  :out_of_print  => "Most of its readers found none to buy."
  :steady        => "It's over a year old, and at least half its readers found a copy."
  :early_days    => "It's had two months or fewer in the shops, or is a hit that's still catching on."
  :settling_down => "It's past its launch, and isn't catching on."
}

view Topic(title: Str, children: view()) {
  <div>
    <h3>{title}</h3>
    <p>children()</p>
  </div>
}
