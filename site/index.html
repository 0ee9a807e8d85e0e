<!doctype html>
<html lang="en">
<head>
  <meta charset="utf-8">
  <meta name="viewport" content="width=device-width, initial-scale=1">
  <title>The Suspiciously Lucky Family</title>
  <meta name="description" content="Stop a village raffle wheel so that one family wins an outrageous streak.">
  %SCRIPTS%
  %STYLES%
</head>
<body></body>
</html>
