// Titles and their editions. Any edition of a title will do for a class that uses that title.
import error
import json { Json }
import sql { Row }
import server/db { Page, Tx }
import server/http { Created }
import server/verbs { Verbs }
import ./access { EditionId, Office, TitleId, User }
import ./values { EditionNumber, Name, Paging, Percent, Price }

pub fn add_routes(edit router: http.Router<access.Bearer>) {
  router.query("GET /titles", list_titles)
  router.change("POST /titles", add_title)
  router.change("PATCH /titles/:id", change_settings)
  router.query("GET /editions", list_editions)
  router.change("POST /editions", add_edition)
  router.change("PATCH /editions/:id", change_offer)
}

pub data Title is Json, Row { id: TitleId, name: Text, pool_returns: Bool, margin_percent: Percent }

pub data Edition is Json, Row {
  id: EditionId,
  title_id: TitleId,
  number: EditionNumber,
  price: Price,
  in_print: Bool,
}

pub fn find_title(edit tx: Tx, id: TitleId) -> Title {
  tx.find<Title>(access.titles(), id) else fail error.not_found("There's no such title.")
}

pub fn find_edition(edit tx: Tx, id: EditionId) -> Edition {
  tx.find<Edition>(access.editions(), id) else fail error.not_found("There's no such edition.")
}

pub fn editions_newest_first(edit tx: Tx, title_id: TitleId) -> List<Edition> {
  tx.all<Edition>(
    "select * from {access.editions()} where title_id = {title_id} order by number desc"
  )
}

fn list_titles(_: User, edit tx: Tx, paging: Paging) -> Page<Title> {
  tx.page<Title>(access.titles(), "id", paging.page())
}

data NewTitle is Json { name: Name }

fn add_title(office: Office, edit tx: Tx, new: NewTitle) -> Created<Title> {
  added = tx.execute_one<Title>("""
    insert into {access.titles_to_edit(office)} (name) values ({new.name})
    on conflict (name) do nothing returning *
    """)
    else fail error.conflict("A title already has that name.", code: "name_taken")
  Created(added)
}

// What the office can change about a title.
data Settings is Json { pool_returns: Bool, margin_percent: Percent }

fn change_settings(office: Office, edit tx: Tx, id: TitleId, patch: http.Patch<Settings>) -> Title {
  title = find_title(edit tx, id)
  Settings { pool_returns, margin_percent } = patch.applied_to(Settings {
    pool_returns: title.pool_returns,
    margin_percent: title.margin_percent,
  })

  changed = Title { ..copy title, pool_returns, margin_percent }
  tx.save(access.titles_to_edit(office), title, changed)
  changed
}

data Filter is http.Query { title_id: TitleId? = none }

fn list_editions(_: User, edit tx: Tx, filter: Filter, paging: Paging) -> Page<Edition> {
  var rows = access.editions()
  if filter.title_id is some(id) { rows = rows.where("title_id = {id}") }
  tx.page<Edition>(rows, "id", paging.page())
}

data NewEdition is Json { title_id: TitleId, number: EditionNumber, price: Price, in_print: Bool }

fn add_edition(office: Office, edit tx: Tx, new: NewEdition) -> Created<Edition> {
  title = find_title(edit tx, new.title_id)
  added = tx.execute_one<Edition>("""
    insert into {access.editions_to_edit(office)} (title_id, number, price, in_print)
    values ({title.id}, {new.number}, {new.price}, {new.in_print})
    on conflict (title_id, number) do nothing returning *
    """)
    else fail error.conflict("That title already has that edition.", code: "number_taken")
  Created(added)
}

// What a publisher can change about an edition.
data Offer is Json { price: Price, in_print: Bool }

fn change_offer(office: Office, edit tx: Tx, id: EditionId, patch: http.Patch<Offer>) -> Edition {
  edition = find_edition(edit tx, id)
  offer = patch.applied_to(Offer { price: edition.price, in_print: edition.in_print })
  changed = Edition { ..edition, price: offer.price, in_print: offer.in_print }
  tx.save(access.editions_to_edit(office), edition, changed)
  changed
}
