// The order in hand, and what has been done to its sheet.
import ../rules/menu

pub var order = menu.orders[0]
pub live sheet = @order.sheet
