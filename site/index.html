<!doctype html>
<html lang="en">
<head>
  <meta charset="utf-8">
  <!-- Viewport, in src/zoom.stet, takes over from this tag, and has to begin with the same content. -->
  <meta name="viewport" content="width=device-width, initial-scale=1">
  <title>The Inside-Out Squid</title>
  <meta name="description" content="Push a rubbery vampire squid inside out, then wait for it to pop.">
  <meta name="theme-color" content="#030814">
  <link rel="icon" href="/icon.svg">
  %SCRIPTS%
  %STYLES%
</head>
<body></body>
</html>
