<!doctype html>
<html lang="en">
<head>
  <meta charset="utf-8">
  <meta name="viewport" content="width=device-width, initial-scale=1">
  <meta name="description" content="Divide a serving counter's wells into pans, and see the support bars, refills and drip risks.">
  <title>Serving Counter Pan Setup</title>
  %SCRIPTS%
  %STYLES%
</head>
<body></body>
</html>
