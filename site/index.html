<!doctype html>
<html lang="en">
<head>
  <meta charset="utf-8">
  <meta name="viewport" content="width=device-width, initial-scale=1">
  <meta name="description" content="Outline the preparations once, and every event gets a dated checklist.">
  <link rel="icon" href="/icon.svg">
  <title>Countdown</title>
  %SCRIPTS%
  %STYLES%
</head>
<body></body>
</html>
