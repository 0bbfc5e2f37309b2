// A frame that scrolls, and shows which way there's more when what's in it is too wide.
import browser
import icons { Icon }

// A press scrolls by this share of the frame's width, so that some of what was showing stays.
const stride = 0.8

pub view Scroller(id: HtmlName, children: view()) {
  var frame: HTMLElement? = none
  var has_more_left = false
  var has_more_right = false

  fn measure() {
    element = @frame else return

    // The widths are rounded, and the position isn't.
    @has_more_left = element.scroll_left > 1.0
    @has_more_right = element.scroll_left < F64(element.scroll_width - element.client_width) - 1.0
  }

  fn watch(element: HTMLElement) {
    @frame = element
    observer = ResizeObserver(_ => measure())
    observer.observe(element)
    if element.first_element_child is some(content) { observer.observe(content) }
  }

  fn scroll(direction: F64) {
    element = @frame else return
    element.scroll_left += direction * stride * F64(element.client_width)
  }

  <div>
    if @has_more_left or @has_more_right {
      // This takes the focus when a button has reached the end, and goes.
      <div class="more" tabindex="-1">
        if @has_more_left {
          <button class="small" on.click={scroll(-1.0)}>
            <Icon name={icons.arrow_left}/>"More to the left"
          </button>
        }
        if @has_more_right {
          <button class="small right" on.click={scroll(1.0)}>
            "More to the right"<Icon name={icons.arrow_right}/>
          </button>
        }
      </div>
    }
    <div id={id} class="scroller" on.mount={watch(element)} on.scroll={measure()}>children()</div>
  </div>
}
