// Prints a fault and makes the script fail, but lets it go on, so that one run shows every fault.
export function report(where, fault) {
  console.error(`${where}: ${fault}`)
  process.exitCode = 1
}
