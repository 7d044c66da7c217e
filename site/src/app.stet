import calls { CallError }
import ./forms/delivery_form
import ./forms/shipment_form
import ./forms/step_form
import ./forms/test_form
import ./recall/recall_page
import ./recall/test_list
import ./screens/buyers
import ./screens/growers
import ./screens/journal_page
import ./screens/lot_list
import ./screens/lot_page
import ./screens/overview
import ./shell { Shell }

view NotFound(error: CallError) at else in Shell {
  <title>"Not found · Trace Book"</title>
  <div class="empty"><h1>{error.message}</h1><a href="/">"Go to the overview"</a></div>
}
