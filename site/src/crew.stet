// The hands that have been sent to work. They're kept in this browser, and shared by its tabs.
import storage
import ./worker { Worker, regulars }

live saved = storage.slot("crew", regulars())

pub live workers = @saved.value.map(design => Worker(design))
