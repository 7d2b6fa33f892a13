// A dialog on the page's own paper, with a title and a button to close it.
import icons { Icon }
import widgets/dialog { Dialog }

pub view Leaflet(title: Str, on.close, children: view(), is_broad: Bool = false) {
  <Dialog
    class={if is_broad { "leaflet broad" } else { "leaflet" }}
    aria-label={title}
    on.close={on.close()}
  >
    <header>
      <h2>{title}</h2>
      <button class="ghost icon" aria-label="Close" on.click={on.close()}>
        <Icon name={icons.x}/>
      </button>
    </header>
    children()
  </Dialog>
}
