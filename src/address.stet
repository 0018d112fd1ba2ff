// A gateway's URL: whether it can be used, how a refusal shows it, and when two are the same.
import addr
import settings
import system
import web

type BadUrl { message: LogLine }

BadUrl is Shown {
  fn text(self) -> LogLine { @message }
}

pub fn site(url: system.Setting) -> web.Site {
  if is_http_with_user(url) {
    fail BadUrl { message: "a gateway's URL can't have a user or password" }
  }

  parsed = settings.parse_url(url)
    else fail BadUrl { message: "{redacted(url)} isn't an http or https URL" }
  web.site(parsed) catch e {
    fail BadUrl { message: "can't use the URL {redacted(url)}: {e}" }
  }
}

fn is_http_with_user(url: Str) -> Bool {
  (scheme, some(rest)) = url.cut_text("://") else return false
  (user, some(_)) = rest.cut('@') else return false
  scheme.lower_ascii() is "http" | "https" and not user.chars.any(c => c is '/' | '?' | '#')
}

// The URL as a refusal may show it. Whatever is before its last @ could be a password.
pub fn redacted(url: Str) -> Text {
  rest = url.cut_last('@').1 else return url
  "...@{rest}"
}

// Gives the same text for the spellings that a server usually takes for one address.
pub fn normalized(parsed: web.Site) -> Text {
  to = parsed.destination() else panic("a site that was made from a URL has a destination")
  name = Str(to.host).trim_suffix(".").lower_ascii()
  host = addr.parse(name).map(ip => "{ip.unmapped()}") else name
  (path, query) = to.path_and_query.cut('?')
  segments = path.split('/').filter(segment => not segment.is_empty())
  decoded = segments.map(segment => segment.percent_decode() else segment)
  "{host}:{to.port}/{decoded.join("/")}?{query else ""}"
}
