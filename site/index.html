<!doctype html>
<html lang="en">
<head>
  <meta charset="utf-8">
  <meta name="viewport" content="width=device-width, initial-scale=1">
  <title>All the Bags at Once</title>
  <meta name="description" content="Hang grocery bags from one hand, and jiggle them until the handles let go.">
  <meta name="theme-color" content="#1b1730">
  <link rel="icon" href="/icon.svg">
  %SCRIPTS%
  %STYLES%
</head>
<body></body>
</html>
