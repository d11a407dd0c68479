<!doctype html>
<html lang="en">
<head>
  <meta charset="utf-8">
  <meta name="viewport" content="width=device-width, initial-scale=1">
  <title>The Moon Loses the Details</title>
  <meta name="description" content="A bedtime story in which you are the moon. Each hour you see more of the country, and less of the people in it.">
  <meta name="theme-color" content="#0b1024">
  <link rel="icon" href="/moon.svg">
  %SCRIPTS%
  %STYLES%
</head>
<body></body>
</html>
