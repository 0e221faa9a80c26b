// The browser's own zoom, as by a pinch, which has nothing to do with the camera's.
import browser

// While this is true, style.css leaves a pinch to the browser, wherever it starts.
pub var is_zoomed_in = false

// A reload keeps the zoom, so the page may begin zoomed in.
pub fn watch(whole_page: HTMLElement) {
  in_view = window.visual_viewport else return
  measure(in_view, whole_page)
  in_view.on_resize(_ => measure(in_view, whole_page))
}

// The scale wouldn't do, since it starts below 1 on a phone that shows "desktop sites". The page's
// width is rounded to a pixel.
fn measure(in_view: VisualViewport, whole_page: HTMLElement) {
  @is_zoomed_in = in_view.width < F64(whole_page.client_width - 1)
}

// Chromium on a phone drops its zoom when it's given a new initial scale. So the page has none
// while a sheet is open, and comes back whole as that closes. index.html has a tag for the time
// before this is drawn, which has to match the one here that has no sheet.
pub view Viewport(has_sheet: Bool) {
  <meta
    name="viewport"
    content={if has_sheet { "width=device-width" } else { "width=device-width, initial-scale=1" }}
  />
}
