stet 55

// This keeps these programs out of the package, which would otherwise have every claim proved for
// their cell types. test/support/importer.sh makes each a project of its own.
