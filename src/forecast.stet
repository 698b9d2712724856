// What each school has of a title, and how much of what's on loan should be back for a year.
import format
import json { Json }
import server/db { Tx }
import server/http
import server/verbs { Verbs }
import ./access { Office, TitleId }
import ./catalog
import ./forecasting/counts
import ./forecasting/return_rates { ReturnRate }
import ./forecasting/tally
import ./planning/stock { Holding, Place, Stock }
import ./values { Year }

pub fn add_routes(edit router: http.Router<access.Bearer>) {
  router.query("GET /titles/:id/forecasts/:year", show_forecast)
}

pub data Forecast { rates: List<ReturnRate>, stock: Stock }

pub fn read_forecast(edit tx: Tx, office: Office, id: TitleId, year: Year) -> Forecast {
  rates = return_rates.read_rates(edit tx, office, id, year)
  shelved = counts.read_shelved(edit tx, office, id)
  lent = counts.read_lent_since_none_held(edit tx, office, id)
  Forecast { stock: tally.tally(shelved, lent, year, rates), rates }
}

data StockRow is Json { place: format.Flat<Place>, holding: format.Flat<Holding> }
data Report is Json { return_rates: List<ReturnRate>, stock: List<StockRow> }

fn show_forecast(office: Office, edit tx: Tx, id: TitleId, year: Year) -> Report {
  forecast = read_forecast(edit tx, office, catalog.find_title(edit tx, id).id, year)
  Report {
    return_rates: forecast.rates,
    stock: forecast.stock.map((place, holding) => {
      StockRow { place: format.Flat(place), holding: format.Flat(holding) }
    }),
  }
}
