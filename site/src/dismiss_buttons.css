.cancellation { font-size: .85rem }
