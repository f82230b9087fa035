# versions
A Stet package that turns a change-capture feed into dated dimension versions.
