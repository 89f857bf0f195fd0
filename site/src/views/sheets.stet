// The tabs that go between the form, its papers and the shop.
import widgets/tabs { Panel, Tabs }
import ../desk
import ./confirmation { Confirmation }
import ./order_form { OrderForm }
import ./paper { Paper }
import ./route_card { RouteCards }
import ./shop { Shop }

pub table Sheet | label: Str {
  order_form    | "Order form"
  confirmation  | "Confirmation"
  route_card    | "Route card"
  shop          | "Shop"
}

var shown = Sheet.order_form

pub fn show(sheet: Sheet) {
  @shown = sheet
  Window.scroll("html", 0, 0)
}

pub view SheetTabs() {
  <Tabs id="sheets" aria-label="Sheets" items={Sheet.all} selected={@shown} on.select={show(value)}>
    view label(sheet) { {sheet.label} }
  </Tabs>
}

pub view OpenSheet() {
  <Panel id="sheets">
    match @shown {
      :order_form => <OrderForm key={desk.order.number}/>
      :confirmation => <Paper name="confirmation" issued={desk.review.job}>
        view content(job) { <Confirmation job={job}/> }
      </Paper>
      :route_card => <RouteCards key={desk.order.number} order={desk.order}/>
      :shop => <Shop key={desk.order.number} order={desk.order} review={desk.review}/>
    }
  </Panel>
}
