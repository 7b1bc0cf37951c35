#!/bin/sh
# Starts the built server, opens its first screen in Chromium, and saves a picture in tmp/frames.png.
# It fails on a 500, or if the page is blank, or logs or throws an error.
# It's skipped if Chromium doesn't start. To have it fail instead, as in CI, remove --skip-without-chromium.
cd "$(dirname "$0")/.." || exit

# The screenshot tool removes Chromium's profile as soon as the main process is gone, and stops with
# ENOTEMPTY if another of Chromium's processes is still writing there. So Chromium is given a
# different profile, in this script's TMPDIR, which `stet test` removes.
if REAL_CHROME=$(command -v "${CHROME:-${CHROME_PATH:-chromium}}"); then
  export REAL_CHROME CHROME="${TMPDIR:?}/chromium"
  cat > "$CHROME" <<'END' || exit
#!/bin/sh
for flag; do
  shift
  case $flag in --user-data-dir=*) flag=--user-data-dir=$TMPDIR/profile ;; esac
  set -- "$@" "$flag"
done
exec "$REAL_CHROME" "$@"
END
  chmod +x "$CHROME" || exit
fi

exec node "$STET_ROOT/web/browser/screenshots.mjs" --skip-without-chromium "$PROGRAM" tmp/frames.png
