fn markers() -> Markers {
  Markers {
    full_text: ["id=body"],
    refusal: ["Buy this", "Rent this"],
    refusal_address: ["/checkout"],
    robot_check: ["captcha"],
  }
}

fn kind_of(status: u16, page: Str = "", headers: [(Str, Str)] = []) -> Kind {
  response = web.Response { status, body: copy page.bytes, headers: web.Headers.of(headers) }
  classify(response, markers()).kind
}

test "an article is served as a PDF, or as a page with the full text" {
  expect kind_of(200, each("%PDF-1.7 Buy this captcha", "<div id=body>")) is :served
}

test "a refusal comes as a status, a payment page or a redirect" {
  expect kind_of(each(401, 402, 403)) is :refused
  expect kind_of(200, "Rent this for $9") is :refused
  expect kind_of(302, headers: [("Location", "https://shop.example/checkout?id=1")]) is :refused
}

test "errors and unknown pages say nothing about access" {
  expect kind_of(each(204, 400, 404, 410, 451, 500, 503), each("Buy this", "id=body")) is :unclear
  expect kind_of(200, "Back soon") is :unclear
  expect kind_of(302, headers: [("location", "/maintenance")]) is :unclear
  expect kind_of(each(200, 403), "id=body Buy this") is :unclear
}

test "a payment page that was cut short isn't a refusal" {
  response = web.Response { status: 200, body: copy "Buy this".bytes, truncated: true }
  expect classify(response, markers()).kind is :unclear
}

test "being told to slow down isn't a refusal" {
  expect kind_of(429) is :throttled
  expect kind_of(each(403, 503), headers: [("Retry-After", "30")]) is :throttled
  expect kind_of(each(200, 403), "Buy this after the captcha") is :throttled
}
