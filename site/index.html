<!doctype html>
<html lang="en">
<head>
  <meta charset="utf-8">
  <meta name="viewport" content="width=device-width, initial-scale=1">
  <title>Below the Sea</title>
  <meta name="description" content="Keep sunken fields dry with chains of windmills. Every field that you drain too well sinks a little lower.">
  %SCRIPTS%
  %STYLES%
</head>
<body></body>
</html>
