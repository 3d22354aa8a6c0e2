// What a book tells a broker about its own orders.
part of book

const page_size = 100

pub data Item { id: Text, order: Order }

// Some of a broker's orders, in the order of their ids, and the number that come after them.
pub data Page { items: List<Item>, more: Size }

// Lists a broker's orders from just after `start`, whose id needn't be live and may be empty.
pub fn Book.list(self, start: OrderKey) -> Page {
  (ids, more) = @orders.ids_after(start.broker, start.id, page_size)
  items = ids.map(id => {
    order = @order(OrderKey { broker: start.broker, id }) else panic("a listed id is live")
    Item { id, order }
  })

  Page { items, more }
}
