// What the modules that read a message need to know about the library's tree of its parts.
import system
import extra/mime

pub const limits = mime.Limits { max_header_bytes: system.no_limit, max_parts: system.no_limit }

pub fn is_html(part: mime.Part) -> Bool { part.headers.content_type() == "text/html" }
