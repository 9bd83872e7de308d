// Pricebook. The rules are in rules/, the saved book is in store.stet, and the screens are in ui/.
import calls { CallError }
import ./ui/agreement_list
import ./ui/bulk_increase
import ./ui/customers
import ./ui/import_screen
import ./ui/layout { Layout }
import ./ui/price_list
import ./ui/saved_views

view NotFound(error: CallError) at else in Layout {
  <title>"Not found · Pricebook"</title>
  <div class="empty"><h1>{error.message}</h1><a href="/">"Go to the customers"</a></div>
}
