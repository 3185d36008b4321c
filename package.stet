stet 56 sha384:658c0ceddce032c2ec93ad0d6c2df790ca35b82e3f3ce2910de0543e517042ed50e513aa28f6096ac7d51be6bb79e9c1

// The sites that the page may load from or send to. It checks each address against this as it runs (stet doc NEEDS, Pages).
limits site
  may connect to self

  // The readers stay hidden until January. The page can't read the fields that hold them, and may
  // call only what these lines leave out. It learns of them from annual, knowledge and visits, whose
  // claims say when. Leave out nothing else that tells of this year's readers, sales or shelves.
  only site/src/rules/ may use site/src/rules/ except site/src/rules/annual.stet, site/src/rules/knowledge.stet, site/src/rules/visits.stet, site/src/rules/calendar.stet, site/src/rules/choices.stet, site/src/rules/shops.stet, site/src/rules/diary.stet, site/src/rules/account.stet, site/src/rules/book.stet, site/src/rules/cash_book.stet, site/src/rules/costs.stet, site/src/rules/firm_sale.stet, site/src/rules/house.stet, site/src/rules/manuscripts.stet, site/src/rules/valuation.stet
  only site/src/rules/ may use site/src/rules/annual.stet except site/src/rules/annual.years_reported, site/src/rules/annual.ranking
  only site/src/rules/ may use site/src/rules/cash_book.stet except site/src/rules/cash_book.accounts, site/src/rules/cash_book.cash_flow, site/src/rules/cash_book.CashFlow.bills
  only site/src/rules/ may use site/src/rules/knowledge.stet except site/src/rules/knowledge.known_months, site/src/rules/knowledge.known_copies, site/src/rules/knowledge.known_totals, site/src/rules/knowledge.most_to_refund, site/src/rules/knowledge.most_to_refund_in_all, site/src/rules/knowledge.final_valuation
  only site/src/rules/ may use site/src/rules/visits.stet except site/src/rules/visits.sightings
  only site/src/rules/ may use site/src/rules/account.stet except site/src/rules/account.Account.refund_due
  only site/src/rules/ may use site/src/rules/book.stet except site/src/rules/book.Book.title, site/src/rules/book.Book.age_in, site/src/rules/book.Book.at_printer, site/src/rules/book.Book.copies_due, site/src/rules/book.Book.needs_printing, site/src/rules/book.Book.last_month, site/src/rules/book.Book.months_of_stock, site/src/rules/book.Book.net_takings, site/src/rules/book.Book.terms, site/src/rules/book.Book.undercut_until
  only site/src/rules/ may use site/src/rules/costs.stet except site/src/rules/costs.is_backlist
  only site/src/rules/ may use site/src/rules/firm_sale.stet except site/src/rules/firm_sale.state
  only site/src/rules/ may use site/src/rules/house.stet except site/src/rules/house.House.is_over, site/src/rules/house.House.refusal, site/src/rules/house.House.spendable, site/src/rules/house.House.overdraft_limit
  only site/src/rules/ may use site/src/rules/manuscripts.stet except site/src/rules/manuscripts.round_in, site/src/rules/manuscripts.next_round_after, site/src/rules/manuscripts.Manuscript.is_praised
  only site/src/rules/ may use site/src/rules/valuation.stet except site/src/rules/valuation.reputation, site/src/rules/valuation.Valuation.goodwill, site/src/rules/valuation.Valuation.worth

  // A view that replayed a diary of its own could look ahead to January.
  only site/src/rules/, site/src/game may use site/src/rules/diary.stet

ui site/
