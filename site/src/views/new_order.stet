// The dialog that works out a new order's par, and then hands over its link.
import icons { Icon }
import ../rules/home_made { Link }
import ../rules/trial { Proposal }
import ../state/home_orders { Made }
import ../state/links
import ./order_card { OrderCard }
import ./panel { Panel }

// `moves` is how many the maker made.
pub view NewOrder(proposal: Proposal, moves: Size, on.close) {
  var made: Made? = none
  var notice = ""

  // Closing the dialog stops this.
  task find_par { @made = await home_orders.make(proposal) }

  action copy_link(link: Link) {
    skip if running

    @notice = if await Clipboard.write(links.to_share(link)) {
      "Copied."
    } else {
      "This browser wouldn't copy it. Select the link, and copy it by hand."
    }
  }

  <Panel title="Your order" on.close={on.close()}>
    <p class="finding" role="status">
      if @made is some(Made { order, .. }) {
        "Par is {order.par}."
        if order.par < moves {
          " It can be done in fewer moves than the {moves} that you made."
        }
      } else {
        <span class="spinner"></span>
        " The chef is working out par…"
      }
    </p>
    if @made is some(Made { order, link }) {
      <div><OrderCard order={order}/></div>
      <label>"Link" <input readonly value={links.to_share(link)}/></label>
      <div class="row">
        <button class="primary" autofocus on.click={copy_link(link)}>
          <Icon name={icons.link}/>"Copy link"
        </button>
        <a class="button" href={links.to_home_made(link)}>"Play it"</a>
        <span class="copied" role="status">{@notice}</span>
      </div>
    }
  </Panel>
}
