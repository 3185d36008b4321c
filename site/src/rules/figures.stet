// What happened to a book in a month, either at one shop or at them all.
import ./units { Copies, Pence }

pub type Figures {
  // The player learns these two only from a visit or the annual chart, so no view can read them.
  internal readers: Copies = 0,
  internal sold: Copies = 0,

  // What the shops had paid for those of the sold copies that were on sale or return. It would give
  // the sales away, so it's hidden too.
  internal earned: Pence = 0,
  pub ordered: Copies = 0,
  pub sent: Copies = 0,

  // Copies are sent back in one month, and are returned to the warehouse in the next.
  pub sent_back: Copies = 0,
  pub returned: Copies = 0,
  pub takings: Pence = 0,
  pub refunds: Pence = 0,
}

pub const no_trade = Figures {}

pub spec fn Figures.is_total_of(self, parts: [Figures]) -> Bool {
  @readers == parts.sum(part => part.readers)
    and @sold == parts.sum(part => part.sold)
    and @earned == parts.sum(part => part.earned)
    and @ordered == parts.sum(part => part.ordered)
    and @sent == parts.sum(part => part.sent)
    and @sent_back == parts.sum(part => part.sent_back)
    and @returned == parts.sum(part => part.returned)
    and @takings == parts.sum(part => part.takings)
    and @refunds == parts.sum(part => part.refunds)
}

pub fn total(parts: [Figures]) -> Figures {
  claim result.is_total_of(parts)

  Figures {
    readers: parts.sum(part => part.readers),
    sold: parts.sum(part => part.sold),
    earned: parts.sum(part => part.earned),
    ordered: parts.sum(part => part.ordered),
    sent: parts.sum(part => part.sent),
    sent_back: parts.sum(part => part.sent_back),
    returned: parts.sum(part => part.returned),
    takings: parts.sum(part => part.takings),
    refunds: parts.sum(part => part.refunds),
  }
}
