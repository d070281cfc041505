// Every quote, to search, filter and sort.
import icons { Icon }
import locale
import extra/data_table
import extra/data_table { FilterOption, Query }
import ../../share/terms { Standing }
import ../../src/office
import ../../src/quote_list { ListedQuote }
import ./badges { StandingBadge }
import ./layout { Shell }
import ./words

fn columns() -> List<data_table.Column> {
  standings = Standing.all.map(it => FilterOption { value: it.name, label: it.label })
  [
    data_table.column("customer", "Customer", cell_class: "wrap"),
    data_table.column("standing", "Status", options: standings, cell_class: "card-top"),
    data_table.column("week", "Week of"),
    data_table.column("days", "Days", numeric: true),
    data_table.column("price", "Price", numeric: true),
    data_table.column("expires", "Good through"),
    data_table.column("estimator", "Estimator"),
  ]
}

view QuotesScreen(
  edit search: Text = "",
  edit filter: Text = "",
  edit sort: Text = "",
  edit page: Int = 1,
  edit page_size: Int = 25,
) at "/quotes" in Shell {
  live current = await Server.office.current()
  live found = await Server.quote_list.page(Query {
    search: @search,
    filter: @filter,
    sort: @sort,
    page: @page,
    page_size: @page_size,
  })

  live query = Query {
    search: @search,
    filter: @filter,
    sort: @sort,
    page: @page,
    page_size: @page_size,
  }

  live table = data_table.table(
    @found.rows,
    quote => quote.id,
    columns(),
    @query,
    server_total: @found.total,
    is_loading: @found.query != @query,
    on.query: (@search, @filter, @sort, @page, @page_size) = value.parts(),
  )

  <title>"Quotes"</title>
  <header>
    <h1>"Quotes"</h1>
    <a class="button primary" href="/quotes/new"><Icon name={icons.plus}/>"New quote"</a>
  </header>
  <data_table.DataTable table={@table} label="Quotes" empty="No quotes have been recorded yet.">
    view cell(quote, field) {
      <QuoteCell quote={quote} field={field} currency={@current.settings.currency}/>
    }
  </data_table.DataTable>
}

view QuoteCell(quote: ListedQuote, field: Str, currency: Str) {
  match field {
    "customer" => {
      <a class="row-link" href="/quotes/{quote.id}">{quote.terms.customer}</a>
      <small class="muted subline">{quote.terms.job}</small>
    }
    "standing" => <StandingBadge standing={quote.standing}/>
    "week" => {
      "{locale.date(quote.terms.week)}"
      if quote.terms.span() > 1 {
        <small class="muted subline">"to {locale.date(quote.terms.last_week())}"</small>
      }
    }
    "days" => "{quote.terms.total()}"
    "price" => "{words.price(quote, currency) else "–"}"
    "expires" => "{locale.date(quote.terms.deadline())}"
    else => "{quote.estimator}"
  }
}
