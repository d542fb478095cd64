// Looks for the copy of the page that Stet's service worker keeps. It's behind a port of our own,
// since a page test has no service worker.
import browser

pub port OfflineCopy {
  look() within 10s -> whole | lacking
}

pub data BrowserOfflineCopy {}

pub BrowserOfflineCopy is OfflineCopy {
  fn look(self) -> OfflineCopy.look {
    // A browser that won't let the page look can't be relied on to reopen it.
    is_whole = await would_reopen() catch _ { false }
    if is_whole { :whole } else { :lacking }
  }
}

fn would_reopen() -> Bool {
  if not navigator.supports("serviceWorker") or not window.supports("caches") { return false }
  workers = navigator.service_worker catch _ { return false }
  registration = await workers.get_registration() else return false
  if registration.active?.state != :activated { return false }

  // The worker answers for just these two addresses, whatever others the host may.
  address = URL(document.url)
  below_folder = "{address.origin}{address.pathname}".strip_prefix(registration.scope)
  if below_folder is not some("" | "index.html") { return false }

  await has_this_release(registration.scope)
}

// A worker can outlast its files, or have only an older release's.
fn has_this_release(folder: Str) -> Bool {
  var pages = List<Text>()
  for saved in await cached(folder, folder) { pages.push(await saved.text()) }

  // The styles are in the page itself, and a script that a host or a browser adds isn't needed.
  for script in document.query_selector_all("script[src^='./assets/']") {
    source = script.get_attribute("src") else panic("it was selected by its src")
    if (await cached(folder, source)).is_empty() { return false }
    if not pages.all(html => html.contains(source)) { return false }
  }

  not pages.is_empty()
}

// What the worker has saved for an address, with any query. Its cache is named for its folder.
fn cached(folder: Str, address: Str) -> List<Response> {
  if not await window.caches.has(folder) { return [] }
  cache = await window.caches.open(folder)
  await cache.match_all(address, ignore_search: true, ignore_vary: true)
}
