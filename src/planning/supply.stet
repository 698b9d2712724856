// Finds the copies for classes whose editions have been chosen. Each class draws first on its own
// school, then on other schools' shelves, then on any pool, and last on the publisher.
import ../access { EditionId }
import ./buying
import ./class_needs { Choice }
import ./lists { Supply, Transfer }
import ./own_books
import ./pool { Pooling, Pools }
import ./rules
import ./stock { Place, Stock, on_shelf }
import ./trading

// How far a class may look for copies before it buys them: just in its own school, on other
// schools' shelves too, or also among their returns.
pub type Sharing = alone | trading | pooling(Pooling)

pub fn Sharing.across_district(pooling: Pooling?) -> Sharing {
  if pooling is some(terms) { :pooling(terms) } else { :trading }
}

spec fn Sharing.pool_terms(self) -> Pooling? {
  if self is :pooling(terms) { terms } else { none }
}

// If there are too few copies to go around, the earlier classes get them.
pub fn find(books: Stock, choices: [Choice], sharing: Sharing) -> Supply {
  claim result.classes.size == choices.size
  claim every i, choice in choices {
    rules.accounts_for(result.classes[i], choice.need)
      and result.classes[i].edition_id == choice.edition.id
      and (result.classes[i].short == 0 or not choice.edition.in_print)
  }

  claim rules.is_backed(result, books)
  claim rules.uses_own_books_first(result.classes, books)
  claim if sharing is :alone {
    rules.has_no_trade(result)
  } else {
    rules.wastes_nothing(result, books)
  }

  claim every place: Place {
    rules.sent(result.transfers, place) <= on_shelf(books, place)
  }

  claim rules.sends_only_spares(result.classes, result.transfers)
  claim pool.keeps_to_pools(result.classes, books, sharing.pool_terms())
  claim pool.empties_pools_first(result.classes, books, sharing.pool_terms())
  claim pool.lists_pools(result, books, sharing.pool_terms())
  claim every purchase in result.purchases {
    any choice in choices { rules.is_on_sale(purchase, choice.edition) }
  }

  // For the same editions, trading never adds to the bill or to the shortage.
  claim rules.cents_spent(result.purchases) <= rules.cents_without_trade(books, choices)
  claim rules.copies_short(result.classes) <= rules.short_without_trade(books, choices)
  claim if sharing is :alone {
    rules.cents_spent(result.purchases) == rules.cents_without_trade(books, choices)
  }

  claim if sharing is :alone {
    rules.copies_short(result.classes) == rules.short_without_trade(books, choices)
  }

  var left = copy books
  var classes = own_books.draw_on_own_schools(edit left, choices)
  prove every place: Place {
    stock.expected_back(left, place)
      == max(stock.expected_back(books, place) - rules.promised_own(classes, place), 0)
  }

  spec drawn = left
  var pools = if sharing is :pooling(terms) { pool.gather(books, left, terms) } else { Pools() }
  transfers: List<Transfer> = if sharing is :alone {
    []
  } else {
    trading.trade(edit classes, edit left)
  }

  pool.draw_on_pools(edit classes, edit pools)
  prove every i, class in classes {
    class.transferred + class.awaited + class.short == rules.lacking(books, choices, i)
  }

  purchases = buying.buy(edit classes, choices)
  prove every id: EditionId {
    pool.spare_returns(classes, books, id) == pool.unclaimed(books.entry_list(), drawn, id)
  }

  awaited = pool.list_awaited(classes)
  Supply { classes, transfers, awaited, purchases, pools: pool.in_order(pools) }
}
