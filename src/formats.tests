test "a file is a picture by its extension, and a picture is given one" {
  (media_type, extension) = each(
    ("image/png", "png"),
    ("image/jpeg", "jpg"),
    ("image/gif", "gif"),
    ("image/webp", "webp"),
    ("image/avif", "avif"),
    ("image/heic", "heic"),
    ("image/bmp", "bmp"),
    ("image/tiff", "tiff"),
    ("image/x-icon", "ico"),
    ("image/svg+xml", "svg"),
  )

  expect is_image("application/octet-stream", "a.{extension}")
  expect file_name(media_type, "a") == "a.{extension}"
}

test "the other spellings of an extension count too" {
  expect is_image(
    "application/octet-stream",
    "a.{each("apng", "jpeg", "jpe", "jfif", "heif", "tif")}",
  )
}
