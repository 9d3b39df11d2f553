expect body_of("ok\n") == ""
expect body_of("focus: game\nok\n") == "focus: game\n"
expect body_of("error: no overlay is open\n") fails Refused { reason: "no overlay is open" }
expect body_of(each("", "ok", "focus: game\n", "focus: book\n")) fails error.Error { .. }
