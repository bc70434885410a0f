import ./fixtures { span }

expect reshape(span("22-23"), :middle, 97) == span("23:30-0:30")
expect reshape(span("0-2"), :middle, -8) == span("23:45-1:45")
expect reshape(span("1-6"), :start, -180) == span("22-6")
expect reshape(span("22-6"), :end, 60) == span("22-7")

// An edge stops before it passes the other, from either side.
expect reshape(span("8-9"), :start, 300) == span("8:45-9")
expect reshape(span("8-9"), :end, -300) == span("8-8:15")
expect reshape(span("8-8:05"), :end, -15) == span("8-8:05")
expect reshape(span("8-9"), :end, 2000) == span("8-8")

expect sweep(62, -58) == span("23-1")
expect sweep(600, 601) == span("10-10:15")
