<!doctype html>
<html lang="en">
<head>
  <meta charset="utf-8">
  <meta name="viewport" content="width=device-width, initial-scale=1">
  <meta name="description" content="Type a school trip's itinerary, and see where every child and adult is at every minute.">
  <title>Headcount: a school trip itinerary writer</title>
  <link rel="icon" href="./logo.svg">
  %SCRIPTS%
  %STYLES%
</head>
<body></body>
</html>
