Keep this.
